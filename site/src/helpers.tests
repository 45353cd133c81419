// Answers and players for the tests to share.
import json

import ./answer { Answer }
import ./hue { Hue }
import ./scene { Question }

// An answer about a scene that has these hues in rooms 0, 1, 2 and so on. The first is asked about.
pub fn answer_to(hues: [Hue], picked: Hue) -> Answer {
  lights = List.filled_by(hues.size, i => "\{\"room\":{i},\"hue\":{hues[i]}}").join(",")
  question = json.try_decode<Question>("\{\"scene\":\{\"lights\":[{lights}]},\"asked\":0}")
  Answer { question: question else panic("those hues don't make a scene"), picked }
}
