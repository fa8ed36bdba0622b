// The page's state, which the browser keeps and shares between tabs. Every change goes through
// Progress and Week, so no handler can break their rules.
import storage
import ./rules/people { Person }
import ./rules/progress { Progress }
import ./rules/week { Move }

live progress = storage.slot("room-in-the-photograph", Progress())

pub live week = @progress.value.week()
pub live cast = @week.cast
pub live reading = @cast.reading
pub live hour = @week.hour
pub live endings_found = @progress.value.endings_found()

// Something is saved that can't be read, so the page has begun afresh.
pub live is_save_unreadable = @progress.is_unreadable

// The stranger who is waiting for an answer.
pub live newcomer: Person? = @week.asking().map(day => day.stranger)

// Returns whether the move was played. A tab that was frozen may be behind the save, and then this
// only brings it up to date.
pub fn play(move: Move) -> Bool {
  seen = copy @week
  @progress.change(it => it.play(move, seen))
}

// The endings that have been found are kept.
pub fn start_over() { @progress.change(it => it.start_over()) }

// This needs no confirmation, since it does nothing to a week that's still going on.
pub fn live_again() { @progress.change(it => it.live_again()) }
