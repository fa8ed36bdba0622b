// What's saved of a week. A saved Cast or Week that broke one claim couldn't be read at all, so
// neither is saved. This plain record is played back through their rules instead.
import json { Json }
import ./cast { Cast, can_give_again, same_holders, same_share }
import ./parts { Part }
import ./people { Person }
import ./week { Day, Hour, Week }

data Gift { part: Part, to: Person }
Gift is Json

pub type Record { hour: Hour = :prologue, gifts: List<Gift> = [] }
pub Record is Json

// The record has this week's hour, and lists just the parts that its strangers hold.
spec fn is_record_of(record: Record, week: Week) -> Bool {
  record.hour == week.hour
    and (every gift in record.gifts { week.cast.holder(gift.part) == gift.to })
    and every part: Part {
      to = week.cast.holder(part)
      if to.is_stranger { record.gifts.has(Gift { part, to }) }
    }
}

pub fn record_of(week: Week) -> Record {
  claim is_record_of(result, week)

  gifts = Part.all.map(part => Gift { part, to: week.cast.holder(part) })
  Record { hour: week.hour, gifts: gifts.filter(gift => gift.to.is_stranger) }
}

// The strangers of the first `days` days have what they have in `saved`, and the rest have nothing.
spec fn has_caught_up(cast: Cast, saved: Cast, days: Int) -> Bool {
  every day: Day {
    every part: Part {
      is_due = Int(day) < days and saved.holder(part) == day.stranger
      (cast.holder(part) == day.stranger) == is_due
    }
  }
}

// A gift that the rules forbid is dropped, and a stranger who is left short is turned away.
pub fn Record.replay(self) -> Week {
  claim result.hour == @hour
  claim every saved: Week {
    if is_record_of(self, saved) { has_caught_up(result.cast, saved.cast, Day.all.size) }
  }

  var week = Week()
  for at, day in Day.all {
    invariant week.hour == if at == 0 { Hour.prologue } else { Hour.evening(Day.all[at - 1]) }
    invariant at == 0 or @hour.has_answered(Day.all[at - 1])
    invariant every saved: Week {
      if is_record_of(self, saved) { has_caught_up(week.cast, saved.cast, at) }
    }

    if not @hour.has_met(day) { break }
    week.sleep()
    @replay_gifts(edit week, day)
    if not @hour.has_answered(day) { break }
    @replay_answer(edit week, day)
  }

  if @hour == :reunion { week.sleep() }
  week
}

fn Record.replay_gifts(self, edit week: Week, day: Day) {
  proved require week.hour == :morning(day)
  claim week.hour == :morning(day)
  claim every saved: Week {
    if is_record_of(self, saved) and has_caught_up(old week.cast, saved.cast, Int(day)) {
      has_caught_up(week.cast, saved.cast, Int(day) + 1)
    }
  }

  for at, gift in @gifts {
    invariant every saved: Week {
      if is_record_of(self, saved) and has_caught_up(old week.cast, saved.cast, Int(day)) {
        every part: Part {
          is_given = @gifts[..at].has(Gift { part, to: day.stranger })
          week.cast.holder(part)
            == if is_given { day.stranger } else { (old week.cast).holder(part) }
        }
      }
    }

    if gift.to == day.stranger {
      // The rules allowed this gift when it was first made, so they allow it again.
      prove every saved: Week {
        if is_record_of(self, saved) and has_caught_up(old week.cast, saved.cast, Int(day)) {
          week.cast.holder(gift.part) == gift.to or week.cast.obstacle(gift.part, gift.to) is none
        }
      } by {
        prove saved.cast.holder(gift.part) == gift.to
        prove (old week.cast).holder(gift.part) == gift.part.sibling by {
          is_unclaimed(old week.cast, saved.cast, gift.part, day)
        }

        prove every part: Part {
          if week.cast.holder(part) == gift.to { saved.cast.holder(part) == gift.to }
        }

        can_give_again(week.cast, saved.cast, gift.part)
      }

      week.give(gift.part)
    }

    prove @gifts[..at + 1] == @gifts[..at] + [gift]
  }
}

fn Record.replay_answer(self, edit week: Week, day: Day) {
  proved require week.hour == :morning(day)
  claim week.hour == :evening(day)
  claim every saved: Week {
    if saved.hour.has_answered(day) and has_caught_up(old week.cast, saved.cast, Int(day) + 1) {
      has_caught_up(week.cast, saved.cast, Int(day) + 1)
    }
  }

  prove every saved: Week {
    if has_caught_up(week.cast, saved.cast, Int(day) + 1) {
      week.cast.share(day.stranger) == saved.cast.share(day.stranger)
    }
  } by {
    same_share(week.cast, saved.cast, day.stranger)
  }

  if week.can_welcome() { week.welcome() } else { week.turn_away() }
}

// Saving loses nothing, so what's proved of a Week holds from one move on the page to the next.
pub proof fn reads_back(week: Week) {
  claim record_of(week).replay() == week

  replayed = record_of(week).replay()
  same_holders(replayed.cast, week.cast)
}

// No earlier stranger has a part that's due to today's.
proof fn is_unclaimed(cast: Cast, saved: Cast, part: Part, day: Day) {
  require has_caught_up(cast, saved, Int(day)) and saved.holder(part) == day.stranger
  claim cast.holder(part) == part.sibling
}
