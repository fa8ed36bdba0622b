// The page's state, which the browser keeps and shares between tabs. Every change goes through
// Week, so no handler can break its rules.
import json { Json }
import storage
import ./rules/ending { Ending, ending_of }
import ./rules/people { Person }
import ./rules/record { Record, record_of }
import ./rules/week { Move, Week }

data Progress { record: Record = record_of(Week()), endings: List<Ending> = [] }
Progress is Json

live progress = storage.slot("room-in-the-photograph", Progress {})

pub live week = @progress.value.record.replay()
pub live cast = @week.cast
pub live hour = @week.hour
pub live endings_found = @progress.value.endings

// The stranger who is waiting for an answer.
pub live newcomer: Person? = @week.asking().map(day => day.stranger)

pub fn play(move: Move) {
  @progress.change(it => it.play(move))
  if move is not :give(_) | :take_back(_) { turn_to_diary() }
}

fn Progress.play(edit self, move: Move) {
  var current = @record.replay()
  current.play(move)
  @record = record_of(current)
  ending = ending_of(current.cast)
  if current.hour == :reunion and not @endings.has(ending) { @endings.push(ending) }
}

// The endings that have been found are kept.
pub fn start_over() {
  @progress.change(it => it.record = record_of(Week()))
  turn_to_diary()
}

// The button that was pressed has gone, and the news is at the top of the page.
fn turn_to_diary() {
  Window.focus("diary")
  Window.scroll_to("top")
}
