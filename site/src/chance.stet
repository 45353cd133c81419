// The page's one source of fresh scenes and fair questions.
import random

import ./scene { Crowd, Question, Room, Scene }

pub fn deal(crowd: Crowd, kept_dark: Room? = none) -> Scene {
  claim result.lights.size == crowd
  claim every light in result.lights { light.room != kept_dark }

  // Each scene is dealt by a generator of its own, from a seed of 64 fresh random bits.
  claim before random.new(seed) {
    any Random.bytes(count) returned bytes { count == 8 and seed == bytes.load_le64(0) }
  }

  claim before scene.deal(_, rng, _) { last random.new returned rng }
  claim scene.deal.calls.size == 1 and scene.deal returned result

  var rng = random.new(Random.bytes(8).load_le64(0))
  scene.deal(crowd, edit rng, kept_dark)
}

pub fn ask_about(dealt: Scene) -> Question {
  claim result.scene == dealt
  claim never panics

  // The die has a side for each light, is thrown once, and decides the question.
  claim before Random.below(sides) { sides == dealt.lights.size }
  claim Random.below.calls.size == 1
  claim after Random.below(_) returned roll { result.target() == dealt.lights[roll] }

  dealt.ask(Random.below(dealt.lights.size))
}
