// The night's controls: a button on each part that can be asked for, and the choice of exchange.
import widgets/dialog
import ../game
import ../presses
import ../rules/call { Call }
import ../rules/parts { Part }
import ../words/anecdotes { role }
import ../words/voice { fit }
import ./labels { Name, StreakTag }

pub view AskButton(part: Part) {
  if game.week.day_to_ring(part) is none { return }
  if game.week.calls_for(part).is_empty() {
    <span class="excuse">"{game.cast.holder(part).called} can’t spare it"</span>
    return
  }

  // The key closes the choices whenever the week changes, in this tab or another.
  <Request part={part} key={game.week}/>
}

view Request(part: Part) {
  var is_choosing = false

  <button
    class="ask small"
    aria-label="Ask for it back: {role(part)}"
    aria-haspopup="dialog"
    on.click={if not presses.is_rest_of_double_click(event) { @is_choosing = true }}
  >
    "Ask for it back"
  </button>
  if @is_choosing { <Exchanges part={part} on.close={@is_choosing = false}/> }
}

// Cancel comes first and so has the focus, or a key that's held down would make a call.
view Exchanges(part: Part, on.close) {
  stranger = game.cast.holder(part)

  <dialog.Dialog
    class="light exchanges"
    aria-labelledby="ring"
    aria-describedby="terms"
    on.close={on.close()}
  >
    <header>
      <h2 id="ring">"Ring {stranger.called}"</h2>
      <button on.click={if not presses.is_rest_of_double_click(event) { on.close() }}>
        "Cancel"
      </button>
    </header>
    <p id="terms">
      <Name person={part.sibling}/> " will be {role(part)} again. "
      {fit("What will you give [name] instead?", stranger)}
    </p>
    <ul>
      for call in game.week.calls_for(part) key call.exchange { <li><Choice call={call}/></li> }
    </ul>
  </dialog.Dialog>
}

view Choice(call: Call) {
  <button class="plain choice" on.click={presses.play(:ring(call), event)}>
    if call.exchange is some(part) {
      holder = game.cast.holder(part)
      <span class="what">{role(part)}</span> " "
      <span class="particulars">
        <span class="year">{part.anecdote.year}</span> " " <StreakTag streak={part.streak}/>
        " "
        <span class="holder">
          "from " <Name person={holder}/>
          if game.cast.share(holder) == 1 { {fit(", [his] last", holder)} }
        </span>
      </span>
    } else {
      <span class="what">"Nothing in exchange"</span>
    }
  </button>
}
