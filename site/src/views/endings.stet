// The endings that you've found, with a hint for each of the others.
import ../game
import ../presses
import ../rules/ending { Ending }
import ../words/reunion { ending_hint, ending_title }

pub view Endings() {
  <section class="endings paper">
    <h2>"You’ve found {game.endings_found.size} of {Ending.all.size} endings"</h2>
    <ul>
      for ending in Ending.all {
        if game.endings_found.has(ending) {
          <li class="found">{ending_title(ending)}</li>
        } else {
          <li>{ending_hint(ending)}</li>
        }
      }
    </ul>
    <button class="primary" on.click={presses.live_again(event)}>"Live the week again"</button>
  </section>
}
