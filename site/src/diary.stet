// The finished weeks, each under its own number.
import ./portrait { Portrait }
import ./week { Week }

pub type Number = Int where it >= 1
pub type Finished = Week where it.is_over()

// What's stored under a number. An erased week leaves a mark, so that it can't be filed again.
pub type Page = filed(Finished) | erased | damaged
pub type Pages = Map<Number, Page>

pub data Entry { key number: Number, week: Finished }

// The entries are newest first, and no number is there twice.
pub type Diary { pub readonly entries: List<Entry>, pub readonly damaged_count: Int }
  claim every later in 0..@entries.size {
    every earlier in 0..later { @entries[earlier].number > @entries[later].number }
  }

// `held` has the finished weeks of the game's own save, which may have no page yet.
pub fn of(pages: Pages, held: Map<Number, Finished>) -> Diary {
  claim every entry in result.entries { week_under(entry.number, pages, held) == entry.week }
  claim every number: Number {
    if week_under(number, pages, held) is some(found) {
      result.entries.has(Entry { number, week: found })
    }
  }

  numbers = Set.of(pages.keys() + held.keys())
  var entries = List<Entry>()
  for number in numbers {
    invariant every entry in entries {
      not _rest.has(entry.number) and week_under(entry.number, pages, held) == entry.week
    }

    invariant every later in 0..entries.size {
      every earlier in 0..later { entries[earlier].number != entries[later].number }
    }

    invariant every done in numbers {
      if not _rest.has(done) and week_under(done, pages, held) is some(found) {
        entries.has(Entry { number: done, week: found })
      }
    }

    if week_under(number, pages, held) is some(found) {
      entries.push(Entry { number, week: found })
    }
  }

  entries.sort_by(entry => -Int(entry.number))
  damaged_count = pages.count((number, page) => page is :damaged and not held.has(number))
  Diary { entries, damaged_count }
}

pub fn week_under(number: Number, pages: Pages, held: Map<Number, Finished>) -> Finished? {
  claim if pages.get(number) is some(:erased) { result is none }
  claim if pages.get(number) is some(:filed(found)) { result == found }
  claim if pages.get(number) is none | some(:damaged) { result == held.get(number) }

  page = pages.get(number) else return held.get(number)
  match page {
    :filed(found) => found
    :erased => none
    :damaged => held.get(number)
  }
}

pub fn Diary.is_empty(self) -> Bool { @entries.is_empty() and @damaged_count == 0 }

pub data Picture { key number: Number, portrait: Portrait }

// Each week's final picture, which is made from its own answers alone.
pub fn Diary.pictures(self) -> List<Picture> {
  claim result.size == @entries.size
  claim every i, entry in @entries {
    result[i].number == entry.number
      and result[i].portrait.rooms.map(room => room.answer) == entry.week.answers
  }

  @entries.map(entry => Picture {
    number: entry.number,
    portrait: portrait.of(entry.week.answers) else panic("a finished week has enough answers"),
  })
}
