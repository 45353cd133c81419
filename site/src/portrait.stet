// The final picture, in which each answer of the week has a room of the building.
import ./answer { Answer }
import ./breakdown { Breakdown }
import ./causes { ByCause, Cause }
import ./facade { Pane }

// An answer, the cause that the picture puts it down to, and each cause's chance in percent.
pub data Keepsake { answer: Answer, fate: Cause, chances: ByCause<Int> }

pub type Portrait { pub readonly breakdown: Breakdown, pub readonly rooms: List<Keepsake> }
  claim @rooms.size == @breakdown.fit.chances.size
  claim every room in @rooms { causes.total(room.chances) == 100 }
  // Each cause has its share of the rooms, to within less than one room.
  claim every cause: Cause {
    drawn = @rooms.count(room => room.fate == cause)
    (drawn * 100 - @rooms.size * @breakdown.percent.of(cause)).abs() < 100
  }
  // No two rooms would be likelier, taken together, with each other's causes.
  claim every a in @rooms {
    every b in @rooms {
      a.chances.of(b.fate) * b.chances.of(a.fate) <= a.chances.of(a.fate) * b.chances.of(b.fate)
    }
  }

pub fn of(answers: [Answer]) -> Portrait? {
  claim (result is none) == (answers.size < 24)
  claim if result is some(kept) { kept.rooms.map(room => room.answer) == answers }

  found = try breakdown.of(answers)
  chances = found.fit.chances.map(chance => breakdown.as_percentages(chance))
  fates = trade(choose_fates(found), chances)
  rooms = List.filled_by(answers.size, i => Keepsake {
    answer: answers[i],
    fate: fates[i],
    chances: chances[i],
  })

  Portrait { breakdown: found, rooms }
}

pub fn Portrait.count(self, cause: Cause) -> Int { @rooms.count(room => room.fate == cause) }

// Giving each room its likeliest cause would hide most borrowing, since in a crowded scene a guess
// often lands near some neighbor too. So the shares decide how many rooms each cause gets, and it
// takes those that suit it best.
fn choose_fates(found: Breakdown) -> List<Cause> {
  claim result.size == found.fit.chances.size
  claim never panics

  // Each cause has its share of the rooms, to within less than one room.
  claim every cause: Cause {
    (result.count(fate => fate == cause) * 100 - result.size * found.percent.of(cause)).abs() < 100
  }

  chances = found.fit.chances
  quota = causes.apportion(chances.size, found.percent)
  var fates = List.filled(chances.size, Cause.guess)
  for done in 0..quota.blur {
    invariant has_counts(fates, blur: done, swap: 0)

    fates[best_blank_for(:blur, fates, chances)] = :blur
  }

  for done in 0..quota.swap {
    invariant has_counts(fates, blur: quota.blur, swap: done)

    fates[best_blank_for(:swap, fates, chances)] = :swap
  }

  fates
}

spec fn has_counts(fates: [Cause], blur: Int, swap: Int) -> Bool {
  fates.count(fate => fate == :blur) == blur
    and fates.count(fate => fate == :swap) == swap
    and fates.count(fate => fate == :guess) == fates.size - blur - swap
}

fn best_blank_for(cause: Cause, fates: [Cause], chances: [ByCause<F64>]) -> Int {
  proved require chances.size == fates.size and fates.count(fate => fate == :guess) > 0
  claim 0 <= result < fates.size and fates[result] == :guess
  claim never panics

  blanks = List.filled_by(fates.size, i => i).filter(i => fates[i] == :guess)
  blanks.max_by(i => chances[i].of(cause)) else panic("the quotas add up to the number of rooms")
}

// A cause that chose late may be left with a room that doesn't suit it at all, so rooms trade
// causes for as long as that helps. That ends, since each trade leaves fewer rooms with no chance,
// or else makes the others likelier.
fn trade(first_choice: [Cause], chances: [ByCause<Int>]) -> List<Cause> {
  proved require chances.size == first_choice.size
  proved require every chance in chances {
    every cause: Cause { 0 <= chance.of(cause) <= 100 }
  }

  claim result.size == first_choice.size
  claim every cause: Cause {
    result.count(fate => fate == cause) == first_choice.count(fate => fate == cause)
  }

  claim every a in 0..result.size {
    every b in 0..result.size {
      chances[a].of(result[b]) * chances[b].of(result[a])
        <= chances[a].of(result[a]) * chances[b].of(result[b])
    }
  }

  claim never panics

  var fates = copy first_choice
  while find_trade(fates, chances) is some((a, b)) { fates.swap(a, b) }

  fates
}

fn find_trade(fates: [Cause], chances: [ByCause<Int>]) -> (Int, Int)? {
  for a in 0..fates.size {
    for b in 0..fates.size {
      as_they_are = chances[a].of(fates[a]) * chances[b].of(fates[b])
      if chances[a].of(fates[b]) * chances[b].of(fates[a]) > as_they_are { return (a, b) }
    }
  }

  none
}

// What the room's window shows, as memory kept it.
pub fn Keepsake.pane(self) -> Pane {
  match @fate {
    :blur => :lit(@answer.picked)
    :swap => :swapped(own: @answer.truth(), borrowed: @answer.nearest_neighbor().hue)
    :guess => :blank
  }
}

// Whether some other cause is likelier than the one that the picture shows.
pub fn Keepsake.is_close_call(self) -> Bool {
  Cause.all.any(cause => @chances.of(cause) > @chances.of(@fate))
}
