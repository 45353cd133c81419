import widgets/dialog
import widgets/toasts

import ./backup
import ./breakdown
import ./causes
import ./chance
import ./diary_screen { DiaryButton, DiaryScreen }
import ./ending { Ending }
import ./game
import ./mixture
import ./new_week { NewWeekButton }
import ./nightfall { Nightfall }
import ./play { Play }
import ./portrait
import ./save
import ./saving
import ./scene
import ./shelf
import ./welcome { Welcome }

// Every scene is freshly dealt, and every question comes from a glimpse's throw of the die.
claim never uses scene.deal except [chance.deal]
claim never uses scene.Scene.ask except [chance.ask_about]
claim never uses chance.ask_about except [game.glimpse]

// Shares are only worked out by the two functions that wait for enough answers.
claim never uses mixture.fit except [breakdown.of]
claim never uses causes.apportion except [breakdown.of, portrait.of]

// The week in progress is only given up once the player has agreed to give up that very week.
claim before game.give_up(_) { dialog.confirm returned true }
claim before game.give_up(agreed) { new_week.agrees_to_give_up(counted: agreed) returned true }
claim never uses saving.give_up except [game.give_up]
claim never uses save.Save.give_up except [saving.give_up]

// A week of the diary is only erased once they have agreed to erase that very week.
claim before shelf.erase(number) { diary_screen.agrees_to_erase(number) returned true }
claim before saving.erase_week(number) { diary_screen.agrees_to_erase(number) returned true }
claim never uses saving.take_out_of_save except [saving.erase_week]

claim never uses Storage.set except [
  backup.put_back,
  backup.write,
  saving.give_up,
  saving.record,
  saving.start_next,
  saving.give_way,
  saving.settle,
  saving.release_filed_weeks,
  shelf.file,
  shelf.erase,
]

// Nothing is sent anywhere.
claim never uses network

view Page() {
  // Holding Enter or Space down would otherwise press each button as it appeared.
  <main on.keydown={if event.repeat and event.key is "Enter" | " " { event.prevent_default() }}>
    if diary_screen.is_open {
      <DiaryScreen/>
    } else if game.ending is some(portrait) {
      <Ending portrait={portrait} title="The building you remember">
        <DiaryButton/><NewWeekButton/>
      </Ending>
    } else {
      match game.phase {
        :welcome => <Welcome/>
        :nightfall => <Nightfall played={saving.played} tomorrow={game.evening}/>
        else => <Play/>
      }
    }
    <dialog.ConfirmDialog/>
    <toasts.ToastList/>
  </main>
}
