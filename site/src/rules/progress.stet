// All that the browser keeps: the week so far, and the endings that you've found.
import json { Json }
import ./ending { Ending, ending_of }
import ./record { Record, reads_back, record_of }
import ./week { Move, Week, after_move }

pub type Progress { record: Record = record_of(Week()), endings: List<Ending> = [] }
  // An ending that's been found stays found.
  claim every method {
    every ending in old @endings { @endings.has(ending) }
  }

pub Progress is Json

pub fn Progress.new() -> Progress {
  claim result.week() == Week() and result.endings_found().is_empty()

  proof reads_back(Week())
  Progress {}
}

pub fn Progress.week(self) -> Week {
  // Any record can be replayed, however it's been edited.
  claim never panics

  @record.replay()
}

// Each ending counts once, even if a save lists it again.
pub fn Progress.endings_found(self) -> List<Ending> {
  claim every ending: Ending { result.has(ending) == @endings.has(ending) }
  claim every later in 0..result.size {
    every earlier in 0..later { result[earlier] != result[later] }
  }

  Ending.all.filter(ending => @endings.has(ending))
}

// `seen` is the week that the player was looking at, which another tab may have moved on from.
// Returns whether the move was played.
pub fn Progress.play(edit self, move: Move, seen: Week) -> Bool {
  claim result == ((old self).week() == seen)

  // The week that's read back is the one that the rules made of what the player saw, and a week
  // that they haven't seen is left alone.
  claim if result { @week() == after_move(seen, move) } else { identical(self, old self) }

  // An ending is found by reaching its reunion, and in no other way.
  claim every ending: Ending {
    is_reached = result and @week().hour == :reunion and ending == ending_of(@week().cast)
    @endings.has(ending) == ((old @endings).has(ending) or is_reached)
  }

  var current = @week()
  if current != seen { return false }
  current.play(move)
  @record = record_of(current)
  proof reads_back(current)
  ending = ending_of(current.cast)
  if current.hour == :reunion and not @endings.has(ending) { @endings.push(ending) }
  true
}

pub fn Progress.start_over(edit self) {
  claim @week() == Week() and @endings == old @endings

  @record = record_of(Week())
  proof reads_back(Week())
}

pub fn Progress.live_again(edit self) {
  claim @endings == old @endings
  claim @week() == if (old self).week().hour == :reunion { Week() } else { (old self).week() }

  // This isn't by way of start_over, since the page may only call that after asking.
  if @week().hour == :reunion { @record = record_of(Week()) }
  proof reads_back(Week())
}

pub proof fn survives_json(progress: Progress) {
  claim json.try_decode<Progress>(json.encode(progress)) == some(progress)
}
