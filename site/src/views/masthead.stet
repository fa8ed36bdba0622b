// The top of the page: the title, the days of the week, and a way to begin again.
import widgets/dialog
import ../game
import ../presses
import ../rules/calendar { Day }
import ./help { Help }

pub view Masthead() {
  var is_helping = false

  <header class="masthead dark">
    <h1>"Room in the Photograph"</h1>
    <ol aria-label="The week">
      for day in Day.all { <Weekday day={day}/> }
      <li aria-current={game.hour == :reunion}><small>"Sun"</small> "Reunion"</li>
    </ol>
    <div class="tools">
      <button class="ghost small" on.click={@is_helping = true}>"How it works"</button>
      <button class="ghost small" disabled={game.hour == :prologue} on.click={ask_to_start_over()}>
        "Start over"
      </button>
    </div>
  </header>
  if @is_helping { <Help on.close={@is_helping = false}/> }
}

view Weekday(day: Day) {
  is_refused = game.week.turned_away().has(day.stranger)

  <li aria-current={game.hour == :morning(day) or game.hour == :evening(day)}>
    <small>{day.called.first_bytes(3)}</small>
    if is_refused {
      <del>{day.stranger.called}</del>
    } else if game.hour.has_met(day) {
      {day.stranger.called}
    } else {
      "·"
    }
  </li>
}

action ask_to_start_over() {
  skip if running

  detail = "The strangers will leave, and every part will go back to whoever really played it."
  if await dialog.confirm(
    "Start the week over?",
    detail: detail,
    accept: "Start the week over",
    is_destructive: true,
  ) {
    presses.start_over()
  }
}
