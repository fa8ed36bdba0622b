import widgets/tooltips
import ./art/portrait { Portrait }
import ./game
import ./views/diary { Diary }
import ./views/offer { AnswerBar }
import ./views/pages { Pages }
import ./views/reunion { Reunion }

view Page() {
  <div class="room light" id="top">
    <header class="masthead"><h1>"Room in the Photograph"</h1></header>
    <main>
      if game.hour == :reunion { <Reunion/> }
      <div class="desk">
        <div class="mantel">
          <div class="print"><Portrait cast={game.cast} newcomer={game.newcomer}/></div>
          if game.hour != :reunion { <Diary/> }
        </div>
        <Pages/>
      </div>
      if game.hour is :morning(day) { <AnswerBar day={day}/> }
    </main>
    <tooltips.Tooltips/>
  </div>
}
