// The final picture, in which each answer of the week has a room of the building.
import ./answer { Answer }
import ./breakdown { Breakdown }
import ./causes { ByCause, Cause }
import ./facade { Pane }

// A room is doubtful if its likeliest cause has less than this chance, in percent.
const min_confident_chance = 60

// An answer, and each cause's chance in percent, as its room shows them.
pub data Keepsake { answer: Answer, chances: ByCause<Int> }

pub type Portrait { pub readonly breakdown: Breakdown, pub readonly rooms: List<Keepsake> }
  claim @rooms.size == @breakdown.fit.chances.size
  claim every room in @rooms { causes.total(room.chances) == 100 }

pub fn of(answers: [Answer]) -> Portrait? {
  claim (result is none) == (answers.size < 24)
  claim if result is some(portrait) { portrait.rooms.map(room => room.answer) == answers }

  found = try breakdown.of(answers)
  chances = found.fit.chances.map(chance => breakdown.as_percentages(chance))
  rooms = List.filled_by(answers.size, i => Keepsake { answer: answers[i], chances: chances[i] })
  Portrait { breakdown: found, rooms }
}

pub fn Portrait.count(self, cause: Cause) -> Int { @rooms.count(room => room.fate() == cause) }

// The cause that the room is drawn as.
pub fn Keepsake.fate(self) -> Cause {
  claim every cause: Cause { @chances.of(cause) <= @chances.of(result) }

  // In a tie, sharp comes first, and then swapped.
  claim if @chances.blur == @chances.of(result) { result == :blur }
  claim if @chances.swap == @chances.of(result) { result != :guess }

  if @chances.blur >= max(@chances.swap, @chances.guess) { return :blur }
  if @chances.swap >= @chances.guess { :swap } else { :guess }
}

pub fn Keepsake.is_doubtful(self) -> Bool {
  claim result == every cause: Cause { @chances.of(cause) < 60 }

  @chances.of(@fate()) < min_confident_chance
}

// What the room's window shows, as memory kept it.
pub fn Keepsake.pane(self) -> Pane {
  // No window looks like one cause while its room shows a larger chance for another.
  claim match result {
    :sharp(_, _) => @chances.blur >= max(@chances.swap, @chances.guess)
    :swapped(_, _) => @chances.swap >= max(@chances.blur, @chances.guess)
    :blank => @chances.guess >= max(@chances.blur, @chances.swap)
    :dark | :lit(_) => false
  }

  claim if result is :sharp(shade, miss) { shade == @answer.picked and miss == @answer.miss() }

  match @fate() {
    :blur => :sharp(@answer.picked, miss: @answer.miss())
    :swap => :swapped(own: @answer.truth(), borrowed: @answer.nearest_neighbor().hue)
    :guess => :blank
  }
}
