// The page's state, which the browser keeps and shares between tabs. Every change goes through
// Progress and Week, so no handler can break their rules.
import storage
import ./rules/people { Person }
import ./rules/progress { Progress }
import ./rules/week { Move }

live progress = storage.slot("room-in-the-photograph", Progress())

pub live week = @progress.value.week()
pub live cast = @week.cast
pub live reading = @cast.reading
pub live hour = @week.hour
pub live endings_found = @progress.value.endings_found()

// Something is saved that can't be read, so the page has begun afresh.
pub live is_save_unreadable = @progress.is_unreadable

// The stranger who is waiting for an answer.
pub live newcomer: Person? = @week.asking().map(day => day.stranger)

// A tab that was frozen may be behind the save. Its press then only brings it up to date.
pub fn play(move: Move, click: PointerEvent) {
  if is_second(click) { return }
  seen = copy @week
  is_played = @progress.change(it => it.play(move, seen))
  match move {
    :give(_) | :take_back(_) | :read_year(_) if is_played => {}
    :ring(_) if is_played => turn_to_call()
    else => turn_to_diary()
  }
}

// The endings that have been found are kept.
pub fn start_over() {
  @progress.change(it => it.start_over())
  turn_to_diary()
}

// This needs no confirmation, since it does nothing to a week that's still going on.
pub fn live_again(click: PointerEvent) {
  if is_second(click) { return }
  @progress.change(it => it.live_again())
  turn_to_diary()
}

// The rest of a double click lands on whatever the first click put under the pointer.
pub fn is_second(click: PointerEvent) -> Bool { click.click_count > 1 }

// The button that was pressed has gone, and the news is at the top of the page.
fn turn_to_diary() {
  Window.focus("diary")
  Window.scroll_to("top")
}

// This follows the week and not the buttons, since another tab can bring the morning too. On a desk
// the photograph's column scrolls by itself, and giving the diary the focus may have moved it.
task open_mornings_on_photograph {
  loop {
    last = copy @newcomer
    await until @newcomer != last
    if @newcomer is none { continue }
    Window.scroll_to("top")
    Window.scroll("mantel", 0, 0)
  }
}

// A call's news is well down the diary. Coming to it from above shows its start, however long it
// is.
fn turn_to_call() {
  Window.focus("call")
  Window.scroll_to("top")
  Window.scroll_into_view("call")
}
