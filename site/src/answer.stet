// A question, and the color that the player gave for it.
import json { Json }

import ./hue { Hue }
import ./scene { Light, Question }

pub data Answer { question: Question, picked: Hue }
Answer is Json

// The color that the window really had.
pub fn Answer.truth(self) -> Hue { @question.target().hue }

// How far round the wheel the pick landed from the truth, where clockwise is positive.
pub fn Answer.error(self) -> Int { hue.offset(@truth(), @picked) }

pub fn Answer.miss(self) -> Int {
  claim result == hue.offset(@question.target().hue, @picked).abs()

  hue.distance(@truth(), @picked)
}

// Of the other lit windows, the one whose color is most like the pick.
pub fn Answer.nearest_neighbor(self) -> Light {
  claim @question.neighbors().has(result)
  claim every other in @question.neighbors() {
    hue.distance(result.hue, @picked) <= hue.distance(other.hue, @picked)
  }

  nearest = @question.neighbors().min_by(other => hue.distance(other.hue, @picked))
  nearest else panic("a scene has at least two lights")
}

// The neighbor that the pick resembles more than it does the window that was asked about, if any.
pub fn Answer.lookalike(self) -> Light? {
  claim if result is some(other) {
    @question.neighbors().has(other) and is_mistaken_for(self, other)
  }

  claim if result is none {
    not @question.neighbors().any(other => is_mistaken_for(self, other))
  }

  // A pick that's within 15° of the truth is never put down to another window.
  claim if @miss() <= 15 { result is none }
  claim never panics

  neighbor = @nearest_neighbor()
  gap = hue.distance(neighbor.hue, @picked)
  if gap < @miss() and gap <= scene.min_distance / 2 { neighbor } else { none }
}

spec fn is_mistaken_for(given: Answer, other: Light) -> Bool {
  gap = hue.distance(other.hue, given.picked)
  gap <= 15 and gap < hue.distance(given.question.target().hue, given.picked)
}

// In whole degrees, to the nearest.
pub fn average_miss(answers: [Answer]) -> Int {
  require not answers.is_empty()

  (answers.sum(answer => answer.miss()) + answers.size / 2) / answers.size
}
