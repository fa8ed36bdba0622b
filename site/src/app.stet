import widgets/dialog
import widgets/tooltips
import ./art/portrait { Portrait }
import ./game
import ./rules/progress { Progress }
import ./steering
import ./views/diary { Diary }
import ./views/endings { Endings }
import ./views/masthead { Masthead }
import ./views/offer { AnswerBar }
import ./views/pages { Pages }
import ./views/reunion { Reunion }

// The save only changes in these ways, and an unfinished week only goes once you've agreed to that.
claim never uses Storage.set except [game.play, game.start_over, game.live_again]
claim before game.start_over() { dialog.confirm returned true }
claim before Progress.start_over(_) { dialog.confirm returned true }

// No handler puts a blank Progress in the save's place, which would lose the endings.
claim never uses Progress.new except [game.progress]

view Page() {
  <div class="room light" id={steering.top_id}>
    <Masthead/>
    <main>
      if game.is_save_unreadable {
        <p class="alert warning" role="alert">
          "Your saved week and endings couldn’t be read, so the story is starting afresh."
        </p>
      }
      if game.hour == :reunion { <Reunion/> }
      <div class="desk" class.monday-morning={game.hour == :morning(:monday)}>
        <div class="mantel" id={steering.mantel_id}>
          <div class="print"><Portrait cast={game.cast} newcomer={game.newcomer}/></div>
          if game.hour == :reunion { <Endings/> } else { <Diary/> }
        </div>
        <Pages/>
      </div>
      if game.hour is :morning(day) { <AnswerBar day={day}/> }
    </main>
    <dialog.ConfirmDialog/>
    <tooltips.Tooltips/>
  </div>
}
