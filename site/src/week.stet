// A whole game: seven evenings, with one more resident at home on each.
import json { Json }

import ./answer { Answer }
import ./scene { Crowd, Room, Scene }

// An evening has an answer for each room of one floor, so a week's answers fill the building.
pub const glimpses_per_evening = scene.rooms_per_floor
pub const glimpse_count = scene.room_count

pub table Evening | title: Str  | crowd: Crowd {
  monday          | "Monday"    | 2
  tuesday         | "Tuesday"   | 3
  wednesday       | "Wednesday" | 4
  thursday        | "Thursday"  | 5
  friday          | "Friday"    | 6
  saturday        | "Saturday"  | 7
  sunday          | "Sunday"    | 8
}

pub fn Evening.short_title(self) -> Str { @title.first_bytes(3) }

// The evening on which a glimpse falls, counting glimpses from 0.
pub fn evening_of(glimpse: Int) -> Evening {
  require 0 <= glimpse < glimpse_count
  claim result.crowd == 2 + glimpse / 6

  Evening.all[glimpse / glimpses_per_evening]
}

pub type Week { pub readonly answers: List<Answer> = [] }
  claim @answers.size <= glimpse_count
  claim every i in 0..@answers.size { fits(@answers[i], i) }

pub Week is Json { is_saved = true }

fn fits(answer: Answer, glimpse: Int) -> Bool {
  0 <= glimpse < glimpse_count and answer.question.scene.lights.size == evening_of(glimpse).crowd
}

pub fn Week.new() -> Week { Week {} }

pub fn Week.is_over(self) -> Bool { @answers.size == glimpse_count }

// The evening of the next glimpse, which is none once the week is over.
pub fn Week.tonight(self) -> Evening? {
  claim (result is none) == (@answers.size == 42)

  // So an answer about a scene that's dealt for tonight will be taken.
  claim if result is some(evening) { evening.crowd == 2 + @answers.size / 6 }

  if @is_over() { none } else { evening_of(@answers.size) }
}

// The evening of the latest answer, or Monday if there's none.
pub fn Week.latest_evening(self) -> Evening { evening_of(max(@answers.size - 1, 0)) }

// The room that the latest answer was about.
pub fn Week.latest_room(self) -> Room? {
  claim (result is none) == @answers.is_empty()

  (try @answers.last()).question.target().room
}

pub fn Week.is_between_evenings(self) -> Bool { @answers.size % glimpses_per_evening == 0 }

pub fn Week.answers_on(self, evening: Evening) -> [Answer] {
  first = Int(evening) * glimpses_per_evening
  @answers[min(first, @answers.size)..min(first + glimpses_per_evening, @answers.size)]
}

// Returns false if the answer's scene isn't one of tonight's, as when another tab has played on.
pub fn Week.record(edit self, answer: Answer) -> Bool {
  spec crowd = answer.question.scene.lights.size
  claim result == (old @answers.size < 42 and crowd == 2 + old @answers.size / 6)
  claim @answers == if result { old @answers + [answer] } else { old @answers }
  claim never panics

  if not fits(answer, @answers.size) { return false }
  @answers.push(answer)
  true
}

// Returns false if this isn't the week that the player agreed to, as when another tab has played
// on.
pub fn Week.give_up(edit self, agreed: Week) -> Bool {
  claim result == (old @answers == agreed.answers)
  claim if result { @answers.is_empty() } else { @answers == old @answers }

  if @answers != agreed.answers { return false }
  @answers.clear()
  true
}

// In any week, even one that's read from storage, one more resident comes home every six answers.
pub proof fn the_crowd_grows_each_evening(week: Week) {
  claim every i, given in week.answers { given.question.scene.lights.size == 2 + i / 6 }
}

// Whatever the week has been, and however the dice fall, a scene that's dealt without its latest
// room can't ask about the window that the player has just answered for.
pub proof fn no_window_comes_twice_running(week: Week, dealt: Scene, roll: Size) {
  require roll < dealt.lights.size
  require every light in dealt.lights { light.room != week.latest_room() }
  claim if week.answers.size > 0 {
    dealt.ask(roll).target().room != week.answers[week.answers.size - 1].question.target().room
  }
}
