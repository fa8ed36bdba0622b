// The page's state.
import ./rules/parts { Part }
import ./rules/people { Person }
import ./rules/week { Week }

pub var week = Week()
pub live cast = @week.cast
pub live hour = @week.hour

// The stranger who is waiting for an answer.
pub live newcomer: Person? = @week.asking().map(day => day.stranger)

pub fn give(part: Part) { @week.give(part) }

pub fn take_back(part: Part) { @week.take_back(part) }

pub fn welcome() {
  @week.welcome()
  turn_to_diary()
}

pub fn turn_away() {
  @week.turn_away()
  turn_to_diary()
}

pub fn reconsider() {
  @week.reconsider()
  turn_to_diary()
}

pub fn go_to_bed() {
  @week.sleep()
  turn_to_diary()
}

// The button that was pressed has gone, and the news is at the top of the page.
fn turn_to_diary() {
  Window.focus("diary")
  Window.scroll_to("top")
}
