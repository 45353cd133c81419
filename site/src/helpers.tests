// Answers and players for the tests to share.
import json
import random { Rng }

import ./answer { Answer }
import ./hue { Hue }
import ./scene { Question, Room }
import ./week { Week }

// An answer about a scene that has these hues in a run of rooms. The first is asked about.
pub fn answer_to(hues: [Hue], picked: Hue, first_room: Room = 0) -> Answer {
  rooms = List.filled_by(hues.size, i => (first_room + i) % 42)
  lights = List.filled_by(hues.size, i => "\{\"room\":{rooms[i]},\"hue\":{hues[i]}}").join(",")
  question = json.try_decode<Question>("\{\"scene\":\{\"lights\":[{lights}]},\"asked\":0}")
  Answer { question: question else panic("those hues don't make a scene"), picked }
}

// A simulated player, who borrows and guesses with these chances, and has this much blur. They hold
// only so many of a scene's windows, and guess at any other.
pub data Player { swaps: F64 = 0.0, guesses: F64 = 0.0, blur: F64 = 0.0, holds: Int = 8 }

pub fn Player.play(self, glimpses: Int, seed: Int) -> Week {
  var rng = random.new(seed), played = Week()
  for glimpse in 0..glimpses {
    crowd = week.evening_of(glimpse).crowd
    question = scene.deal(crowd, edit rng).ask(rng.below(crowd))
    expect played.record(Answer { question, picked: @pick(question, edit rng) })
  }

  played
}

fn Player.pick(self, question: Question, edit rng: Rng) -> Hue {
  crowd = question.scene.lights.size
  if crowd > @holds and rng.below(crowd) >= @holds { return rng.below(360) }
  roll = rng.float()
  if roll < @guesses { return rng.below(360) }
  neighbors = question.neighbors()
  light = if roll < @guesses + @swaps {
    neighbors[rng.below(neighbors.size)]
  } else {
    question.target()
  }

  hue.turn(light.hue, (rng.normal() * @blur).round().to_int_clamped())
}

// A week whose colors are 45° apart from 0, which is the one that's asked about each time. The
// picks and the rooms that are asked about go round their lists. Each room is lit with those that
// follow it.
pub fn week_of(glimpses: Int, picks: [Hue], rooms: List<Room> = [0]) -> Week {
  var played = Week()
  for glimpse in 0..glimpses {
    hues = List<Hue>.filled_by(week.evening_of(glimpse).crowd, i => i * 45)
    (picked, room) = (picks[glimpse % picks.size], rooms[glimpse % rooms.size])
    expect played.record(answer_to(hues, picked, first_room: room))
  }

  played
}

// On each evening, four picks are within 2° of the truth, one is 1° from the neighbor at 45°, and
// one is as far from the lit colors as it can be.
pub const mixed_picks: List<Hue> = [2, 358, 46, 1, 337, 0]

// The diary's three kinds of week. The first is close until Thursday, and mostly guesses after it.
pub fn fading_week() -> Week {
  (early, late) = ([0, 10, 350, 5, 355, 15], [0, 112, 158, 202, 248, 292])
  week_of(42, List<Hue>.filled_by(42, i => if i < 24 { early[i % 6] } else { late[i % 6] }))
}

pub fn swapping_week() -> Week { week_of(42, picks: [0, 10, 350, 45, 55, 35]) }

pub fn exact_week() -> Week { week_of(42, picks: [0]) }
