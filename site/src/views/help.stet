// The rules, in the player's words.
import widgets/dialog
import ../rules/parts { Streak }
import ../words/manners { epithet }
import ./labels { StreakTag }

pub view Help(on.close) {
  <dialog.Dialog class="light how" aria-label="How it works" on.close={on.close()}>
    <div class="help">
      // With the focus on Close, a short window would open at the end.
      <h2 tabindex="-1" autofocus>"How it works"</h2>
      <p>
        "Each morning for six days, a stranger appears in the photograph. To welcome one, give them "
        "parts that your siblings played in the album. They need more each day, and may have more "
        "than they ask for."
      </p>
      <p>
        "A part has to suit their age that year, and they can have only one in each story. "
        "In the row of years, " <span class="colour">"gold "</span>
        "dots are parts that they could take, and " <span class="colour">"blue "</span>
        "squares have been given away."
      </p>
      <p>
        "Felix’s year is smudged. On Monday morning you can read it as 1963 or 1968, as often as you "
        "like until you answer. That’s the year he was born, so any part that no longer suits him "
        "goes back. Once you’ve slept on it, it stays for the week."
      </p>
      <p>"Everyone takes after the kind of part that they hold most of. A burden wins a tie."</p>
      <ul>
        for streak in Streak.all { <li><StreakTag streak={streak}/> " {epithet(streak)}"</li> }
      </ul>
      <p>
        "So you can lift a sibling’s burdens by giving them away. But siblings fade with every part "
        "they lose, and vanish with the last. Whoever remains comes to the reunion on Sunday."
      </p>
      <p>
        "Each night you may ring one stranger from an earlier day, and ask for a part back. It "
        "returns to its real sibling, even one who has vanished. Give the stranger another part "
        "that they could take, or nothing if they have more than they asked for. A choice says so "
        "if it’s a sibling’s last part. You can take back the call until you go to bed."
      </p>
      <p>
        "Until Friday night, the diary also says who is coming tomorrow, and how many stories have "
        "room for them. A call may make more."
      </p>
    </div>
    <footer><button class="primary" on.click={on.close()}>"Close"</button></footer>
  </dialog.Dialog>
}
