// The days of the week, each with its stranger, and the hours that the week passes through.
import json { Json }
import ./people { Person }

// `asks` is the fewest parts that the day's stranger can live on.
pub table Day | called: Str | stranger: Person | asks: Int {
  monday      | "Monday"    | :felix           | 3
  tuesday     | "Tuesday"   | :nell            | 4
  wednesday   | "Wednesday" | :gus             | 5
  thursday    | "Thursday"  | :iris            | 6
  friday      | "Friday"    | :otto            | 7
  saturday    | "Saturday"  | :vera            | 8
}

pub Day is Json

// The rules about days cover every stranger, since each has one day and no sibling has any.
pub proof fn each_stranger_has_a_day() {
  claim every person: Person {
    Day.all.count(day => day.stranger == person) == if person.is_stranger { 1 } else { 0 }
  }
}

pub type Hour = prologue | morning(Day) | evening(Day) | reunion
pub Hour is Json

pub fn Hour.has_met(self, day: Day) -> Bool {
  match self {
    :prologue => false
    :morning(today) | :evening(today) => Int(day) <= Int(today)
    :reunion => true
  }
}

pub fn Hour.has_answered(self, day: Day) -> Bool { @has_met(day) and self != :morning(day) }

// You've gone to bed on this day's answer.
pub spec fn is_slept_on(hour: Hour, day: Day) -> Bool {
  match hour {
    :prologue => false
    :morning(today) | :evening(today) => Int(day) < Int(today)
    :reunion => true
  }
}
