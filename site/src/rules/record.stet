// What's saved of a week. A saved Cast or Week that broke one claim couldn't be read at all, so
// neither is saved. This plain record is played back through their rules instead.
import json { Json }
import ./calendar { Day, Hour }
import ./call { Call }
import ./cast { Cast, can_give_again, changes_only, same_holders, same_share }
import ./parts { Part }
import ./people { Person, Reading }
import ./week { Week, after_move }

data Gift { part: Part, to: Person }
Gift is Json

pub type Record {
  hour: Hour = :prologue,
  reading: Reading = :as_1963,

  // What the strangers hold before tonight's call. Earlier calls are final, so they're part of
  // this.
  gifts: List<Gift> = [],

  // What tonight's stranger was trying on, if they've been turned away.
  offer: List<Gift> = [],
  call: Call? = none,
}

pub Record is Json

// Of all the gifts, those to this stranger are just the parts that they hold.
spec fn lists_parts(gifts: [Gift], cast: Cast, stranger: Person) -> Bool {
  every part: Part {
    gifts.has(Gift { part, to: stranger }) == (cast.holder(part) == stranger)
  }
}

// This week has had no call tonight, and the record has its hour, Felix's year, the parts that its
// strangers hold, and tonight's refused offer.
spec fn is_record_of(record: Record, week: Week) -> Bool {
  is_same_time = record.hour == week.hour and record.reading == week.cast.reading
  week.made_call is none and is_same_time and every day: Day {
    lists_parts(record.gifts, week.cast, day.stranger)
      and if week.hour == :evening(day) and week.refused_offer is some(offered) {
        lists_parts(record.offer, offered, day.stranger)
      }
  }
}

pub fn record_of(week: Week) -> Record {
  claim is_record_of(result, after_move(week, :take_back_call))
  claim result.call == week.made_call?.call

  var record = Record {
    hour: week.hour,
    reading: week.cast.reading,
    gifts: gifts_in(week.before_call()),
    call: week.made_call?.call,
  }

  if week.hour is :evening(day) and week.refused_offer is some(offered) {
    record.offer = gifts_in(offered).filter(gift => gift.to == day.stranger)
  }

  record
}

fn gifts_in(cast: Cast) -> List<Gift> {
  claim every day: Day { lists_parts(result, cast, day.stranger) }

  Part.all.map(part => Gift { part, to: cast.holder(part) }).filter(gift => gift.to.is_stranger)
}

// The strangers of the first `days` days have what they have in `saved`, and the rest have nothing.
spec fn has_caught_up(cast: Cast, saved: Cast, days: Int) -> Bool {
  every day: Day {
    every part: Part {
      is_due = Int(day) < days and saved.holder(part) == day.stranger
      (cast.holder(part) == day.stranger) == is_due
    }
  }
}

// The week has got as far as `saved` had on this day's night.
spec fn has_same_night(week: Week, saved: Week, day: Day) -> Bool {
  has_caught_up(week.cast, saved.cast, Int(day) + 1)
    and if saved.hour == :evening(day) { week.refused_offer == saved.refused_offer }
}

// A call that the rules forbid is dropped whole.
pub fn Record.replay(self) -> Week {
  claim result.hour == @hour
  claim every saved: Week {
    if is_record_of(self, saved) {
      result == if @call is some(call) { after_move(saved, :ring(call)) } else { saved }
    }
  }

  var week = @replay_days()
  prove every saved: Week {
    if is_record_of(self, saved) { week == saved }
  } by {
    if is_record_of(self, saved) { same_holders(week.cast, saved.cast) }
  }

  if @call is some(call) { week.ring(call) }
  week
}

// A gift that the rules forbid is dropped, and a stranger who is left short is turned away.
fn Record.replay_days(self) -> Week {
  claim result.hour == @hour and result.made_call is none
  claim result.cast.reading == if @hour == :prologue { Reading.as_1963 } else { @reading }
  claim every saved: Week {
    if is_record_of(self, saved) {
      has_caught_up(result.cast, saved.cast, Day.all.size)
        and result.refused_offer == saved.refused_offer
    }
  }

  var week = Week()
  for at, day in Day.all {
    invariant week.hour == if at == 0 { Hour.prologue } else { Hour.evening(Day.all[at - 1]) }
    invariant at == 0 or @hour.has_answered(Day.all[at - 1])
    invariant week.cast.reading == if at == 0 { Reading.as_1963 } else { @reading }
    invariant every saved: Week {
      if is_record_of(self, saved) {
        has_caught_up(week.cast, saved.cast, at)
          and if week.hour == saved.hour { week.refused_offer == saved.refused_offer }
      }
    }

    if not @hour.has_met(day) {
      proof nothing_more_is_due(self, week.cast, at)
      return week
    }

    week.sleep()
    if day == :monday { @replay_reading(edit week) }
    if not @hour.has_answered(day) {
      replay_gifts(@gifts, edit week, day)
      proof nothing_more_is_due(self, week.cast, at + 1)
      return week
    }

    @replay_answer(edit week, day)
  }

  if @hour == :reunion { week.sleep() }
  week
}

// The year comes before Felix's gifts, since it decides which of them suit him.
fn Record.replay_reading(self, edit week: Week) {
  proved require week.hour == :morning(:monday)
  proved require every part: Part { week.cast.holder(part) != :felix }
  claim week.hour == :morning(:monday) and week.cast.reading == @reading
  claim every part: Part { week.cast.holder(part) == (old week.cast).holder(part) }

  week.read_year(@reading)
}

// The cast is as `saved` was at this day's dawn, and the gifts are what its stranger had there.
spec fn leads_to(gifts: [Gift], cast: Cast, saved: Cast, day: Day) -> Bool {
  cast.reading == saved.reading
    and has_caught_up(cast, saved, Int(day))
    and lists_parts(gifts, saved, day.stranger)
}

fn replay_gifts(gifts: [Gift], edit week: Week, day: Day) {
  proved require week.hour == :morning(day)
  claim week.hour == :morning(day) and week.cast.reading == old week.cast.reading
  claim changes_only(old week.cast, week.cast, day.stranger)
  claim every saved: Cast {
    if leads_to(gifts, old week.cast, saved, day) { has_caught_up(week.cast, saved, Int(day) + 1) }
  }

  for at, gift in gifts {
    invariant every saved: Cast {
      if leads_to(gifts, old week.cast, saved, day) {
        every part: Part {
          is_given = gifts[..at].has(Gift { part, to: day.stranger })
          week.cast.holder(part)
            == if is_given { day.stranger } else { (old week.cast).holder(part) }
        }
      }
    }

    if gift.to == day.stranger {
      // The rules allowed this gift when it was first made, so they allow it again.
      prove every saved: Cast {
        if leads_to(gifts, old week.cast, saved, day) {
          week.cast.holder(gift.part) == gift.to or week.cast.obstacle(gift.part, gift.to) is none
        }
      } by {
        prove saved.holder(gift.part) == gift.to
        prove (old week.cast).holder(gift.part) == gift.part.sibling by {
          is_unclaimed(old week.cast, saved, gift.part, day)
        }

        prove every part: Part {
          if week.cast.holder(part) == gift.to { saved.holder(part) == gift.to }
        }

        can_give_again(week.cast, saved, gift.part)
      }

      week.give(gift.part)
    }

    prove gifts[..at + 1] == gifts[..at] + [gift]
  }
}

// Gifts that are too few for a welcome don't become an offer, so they're tried on a copy.
fn Record.replay_answer(self, edit week: Week, day: Day) {
  proved require week.hour == :morning(day) and @hour.has_answered(day)
  proved require week.cast.reading == @reading
  claim week.hour == :evening(day) and week.cast.reading == @reading
  claim every saved: Week {
    if is_record_of(self, saved) and has_caught_up(old week.cast, saved.cast, Int(day)) {
      has_same_night(week, saved, day)
    }
  }

  var gifted = copy week
  replay_gifts(@gifts, edit gifted, day)
  prove every saved: Week {
    if has_caught_up(gifted.cast, saved.cast, Int(day) + 1) {
      gifted.cast.share(day.stranger) == saved.cast.share(day.stranger)
    }
  } by {
    same_share(gifted.cast, saved.cast, day.stranger)
  }

  if gifted.can_welcome() {
    week = gifted
    week.welcome()
  } else {
    replay_gifts(@offer, edit week, day)
    prove every saved: Week {
      if is_record_of(self, saved) and has_caught_up(old week.cast, saved.cast, Int(day)) {
        saved.cast.share(day.stranger) == 0
          and if saved.hour == :evening(day) { saved.refused_offer == some(week.cast) }
      }
    } by {
      if saved.hour == :evening(day) and saved.refused_offer is some(offered) {
        is_whole_offer(old week.cast, week.cast, saved, offered, day)
      }
    }

    week.turn_away()
  }
}

// Saving loses nothing, so what's proved of a Week holds from one move on the page to the next.
pub proof fn reads_back(week: Week) {
  claim record_of(week).replay() == week

  uncalled = after_move(week, :take_back_call)
  if week.made_call is some(made) {
    again = after_move(uncalled, :ring(made.call))
    same_holders(again.cast, week.cast)
    prove again == week
  } else {
    prove uncalled == week
  }
}

// The strangers whose days weren't replayed have nothing in the saved week either.
proof fn nothing_more_is_due(record: Record, cast: Cast, days: Int) {
  require every day: Day { Int(day) < days or not record.hour.has_met(day) }
  claim every saved: Week {
    if is_record_of(record, saved) and has_caught_up(cast, saved.cast, days) {
      has_caught_up(cast, saved.cast, Day.all.size)
    }
  }
}

// No earlier stranger has a part that's due to today's.
proof fn is_unclaimed(cast: Cast, saved: Cast, part: Part, day: Day) {
  require has_caught_up(cast, saved, Int(day)) and saved.holder(part) == day.stranger
  claim cast.holder(part) == part.sibling
}

// A refused offer has the saved week's earlier gifts and no later ones, so once its own day has
// caught up, the cast is the one that was refused.
proof fn is_whole_offer(before: Cast, after: Cast, saved: Week, offered: Cast, day: Day) {
  require saved.hour == :evening(day)
    and saved.refused_offer == some(offered)
    and saved.made_call is none
  require has_caught_up(before, saved.cast, Int(day)) and after.reading == saved.cast.reading
  require if has_caught_up(before, offered, Int(day)) {
    has_caught_up(after, offered, Int(day) + 1)
  }

  claim after == offered

  prove changes_only(saved.cast, offered, day.stranger)

  same_holders(after, offered)
}
