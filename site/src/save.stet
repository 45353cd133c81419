// What the game saves with each answer: the week that's being played, and any finished ones that
// have no page in the diary yet. A week gets its number in the same write as its last answer, and
// is only let go once it has a page. So filing it can be tried again, by any tab, at any time.
import format { Flat }
import json { Json }

import ./answer { Answer }
import ./diary { Finished, Number, Pages }
import ./week { Week }

pub const key = "week"

pub type Save {
  // It's written inline, so a week that was saved before there was a diary reads as a Save.
  current: Flat<Week>,
  // Whether the current week has been given `last_number`.
  is_numbered: Bool = false,
  pub readonly last_number: Int = 0,
  unfiled: Map<Number, Finished> = Map(),
}
  claim @last_number >= 0
  claim if @is_numbered { @current.value.is_over() and @last_number >= 1 }
  claim if @is_numbered { not @unfiled.has(@last_number) }
  claim every number, _ in @unfiled { number <= @last_number }

  // Only `release` lets go of a finished week, and nothing changes one or its number.
  claim every method except [release] {
    every number, finished in old @held() { @held().get(number) == finished }
  }

  // No number is given twice.
  claim every method {
    @last_number >= old @last_number
      and every number, _ in @held() { old @held().has(number) or number > old @last_number }
  }

pub Save is Json

pub fn Save.new() -> Save { Save { current: Flat(Week()) } }

pub fn Save.week(self) -> read Week { @current.value }

// The current week's number, once it's finished.
pub fn Save.number(self) -> Number? {
  if @is_numbered { @last_number } else { none }
}

// Every finished week that's here, by its number.
pub fn Save.held(self) -> Map<Number, Finished> {
  var weeks = @unfiled
  if @number() is some(number) { weeks[number] = @week() }
  weeks
}

// `highest` is the highest number that has a page, which `last_number` lacks if a save was lost.
// Returns false if the week doesn't take the answer.
pub fn Save.record(edit self, answer: Answer, highest: Int) -> Bool {
  claim @week().answers == if result { old @week().answers + [answer] } else { old @week().answers }

  // The 42nd answer, and no other, adds the week under the next number.
  claim if result and @week().answers.size == 42 {
    @number() is some(number)
      and number == max(old @last_number, highest) + 1
      and @held().get(number) == @week()
      and @held().size == old @held().size + 1
  } else {
    @held() == old @held()
  }

  if not @current.value.record(answer) { return false }
  @give_number(highest)
  true
}

pub fn Save.give_number(edit self, highest: Int) {
  claim @week() == old @week() and (@number() is none) == not @week().is_over()
  claim if old @number() is not none { identical(self, old self) }
  claim if old @number() is none and @number() is some(number) { number > highest }

  if @is_numbered or not @week().is_over() { return }
  @last_number = max(@last_number, highest) + 1
  @is_numbered = true
}

// Moves on from a finished week. Returns false, and changes nothing, if the week has answers but
// isn't finished.
pub fn Save.start_next(edit self, highest: Int) -> Bool {
  claim result == (old @week().answers.size is 0 | 42)
  claim if result { @week().answers.is_empty() } else { identical(self, old self) }
  claim if old @week().is_over() { @held().get(@last_number) == old @week() }

  @give_number(highest)
  if not @is_numbered { return @week().answers.is_empty() }
  @unfiled = @held()
  (@current, @is_numbered) = (Flat(Week()), false)
  true
}

// Returns false, and changes nothing, unless this is the unfinished week that the player agreed to.
pub fn Save.give_up(edit self, agreed: Week) -> Bool {
  claim result == (old @week().answers == agreed.answers and agreed.answers.size < 42)
  claim if result { @week().answers.is_empty() } else { @week().answers == old @week().answers }

  not @week().is_over() and @current.value.give_up(agreed)
}

// Lets go of the weeks that have been filed or erased. The current week stays on show once it's
// filed.
pub fn Save.release(edit self, pages: Pages) {
  // The diary lists just what it did, and an unfinished week carries on.
  claim every number: Number {
    diary.week_under(number, pages, @held()) == diary.week_under(number, pages, old @held())
  }

  claim if old @number() is none { @week() == old @week() }
  claim every number, _ in @held() { pages.get(number) is not some(:erased) }

  @unfiled.retain((number, _) => not is_settled(number, pages))
  if @is_numbered and pages.get(@last_number) is some(:erased) {
    (@current, @is_numbered) = (Flat(Week()), false)
  }
}

// Whether there's nothing to number, to file or to let go of.
pub fn Save.is_in_step(self, pages: Pages) -> Bool {
  if not @unfiled.is_empty() { return false }
  number = @number() else return not @week().is_over()
  pages.get(number) is some(:filed(_))
}

fn is_settled(number: Number, pages: Pages) -> Bool {
  pages.get(number) is some(:filed(_) | :erased)
}
