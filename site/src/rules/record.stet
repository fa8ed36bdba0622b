// What's saved of a week. Reading JSON doesn't check the claims on Cast or Week, so neither is
// saved. This plain record is played back through their rules instead.
import json { Json }
import ./parts { Part }
import ./people { Person }
import ./week { Day, Hour, Week }

data Gift { part: Part, to: Person }
Gift is Json

pub type Record { hour: Hour = :prologue, gifts: List<Gift> = [] }
pub Record is Json

pub fn record_of(week: Week) -> Record {
  gifts = Part.all.map(part => Gift { part, to: week.cast.holder(part) })
  Record { hour: week.hour, gifts: gifts.filter(gift => gift.to.is_stranger) }
}

// A gift that the rules forbid is dropped, and a stranger who is left short is turned away.
pub fn Record.replay(self) -> Week {
  var week = Week()
  for day in Day.all {
    if not @hour.has_met(day) { break }
    week.sleep()
    for gift in @gifts {
      if gift.to == day.stranger { week.give(gift.part) }
    }

    if not @hour.has_answered(day) { break }
    if week.can_welcome() { week.welcome() } else { week.turn_away() }
  }

  if @hour == :reunion { week.sleep() }
  week
}
