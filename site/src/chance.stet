// The page's one source of fresh scenes and fair questions.
import random

import ./scene { Crowd, Question, Scene }

pub fn deal(crowd: Crowd) -> Scene {
  claim result.lights.size == crowd

  var rng = random.new(Random.bytes(8).load_le64(0))
  scene.deal(crowd, edit rng)
}

pub fn ask_about(dealt: Scene) -> Question {
  claim result.scene == dealt

  // The die has a side for each light, is thrown once, and decides the question.
  claim before Random.below(sides) { sides == dealt.lights.size }
  claim Random.below.calls.size == 1
  claim after Random.below(_) returned roll { result.target() == dealt.lights[roll] }

  dealt.ask(Random.below(dealt.lights.size))
}
