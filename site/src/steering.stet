// Where the focus and the scroll go as the week moves on. The views put these ids on the elements
// that they name.
import ./game

pub const top_id = "top"

// The photograph's column.
pub const mantel_id = "mantel"

// The latest entry in the story. That's the diary until Sunday, when the reunion takes its place.
pub const latest_id = "latest"

// The diary's account of tonight's call.
pub const call_id = "call"

// The button that was pressed has gone, and the news is at the top of the page.
pub fn turn_to_latest() {
  Window.focus(latest_id)
  Window.scroll_to(top_id)
}

// A call's news is well down the diary. Coming to it from above shows its start, however long it
// is.
pub fn turn_to_call() {
  Window.focus(call_id)
  Window.scroll_to(top_id)
  Window.scroll_into_view(call_id)
}

// This follows the week and not the buttons, since another tab can bring the morning too. On a desk
// the photograph's column scrolls by itself, and giving the diary the focus may have moved it.
task open_mornings_on_photograph {
  loop {
    last = copy game.newcomer
    await until game.newcomer != last
    if game.newcomer is none { continue }
    Window.scroll_to(top_id)
    Window.scroll(mantel_id, 0, 0)
  }
}
