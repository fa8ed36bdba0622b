// The state of the week, what's always true of it, and how it passes from one day to the next. The
// moves within a day are in week/.
import ./calendar { Day, Hour, is_slept_on }
import ./call {
  Call, after_call, calls_about, comes_before, is_fair, moves_just, shares_after_call,
}
import ./cast { Cast, changes_only, other_shares_stay }
import ./parts { Part, suits }
import ./people { Person, Reading }

part week/morning, week/night, week/play, week/undoing

// A stranger has nothing before their day, and once answered, nothing or all that they asked for.
spec fn fits_hour(cast: Cast, hour: Hour) -> Bool {
  every day: Day {
    share = cast.share(day.stranger)
    (hour.has_met(day) or share == 0)
      and if hour.has_answered(day) { share == 0 or share >= day.asks }
  }
}

// It's night, the part is held by a stranger from an earlier day, and they agree to the exchange.
pub spec fn may_call(cast: Cast, hour: Hour, call: Call) -> Bool {
  hour is :evening(today) and any day: Day {
    Int(day) < Int(today)
      and cast.holder(call.part) == day.stranger
      and is_fair(cast, call, day.asks)
  }
}

pub data MadeCall { call: Call, before: Cast }

// The parts that today's stranger is trying on are in the cast already, so a morning's
// experiments keep the same rules as everything else.
pub type Week {
  pub readonly cast: Cast = Cast(),
  pub readonly hour: Hour = :prologue,

  // The cast as it was when tonight's stranger was turned away, in case you think again.
  pub readonly refused_offer: Cast? = none,

  // Tonight's call and the cast just before it, in case you take it back.
  pub readonly made_call: MadeCall? = none,
}
  claim fits_hour(@cast, @hour)

  // The night has had just the one call, which keeps the rules and moved just what was chosen.
  claim if @made_call is some(made) {
    fits_hour(made.before, @hour)
      and may_call(made.before, @hour, made.call)
      and moves_just(made.before, @cast, made.call)
  }

  // An offer is kept just for the night of its refusal, and differs only by that stranger's parts.
  claim (@refused_offer is not none) == (@hour is :evening(day) and @cast.share(day.stranger) == 0)
  claim if @refused_offer is some(offered) and @hour is :evening(day) {
    every part: Part {
      holder = offered.holder(part)
      answered = if @made_call is some(made) {
        made.before.holder(part)
      } else {
        @cast.holder(part)
      }

      answered == if holder == day.stranger { part.sibling } else { holder }
    }
  }

  // Felix has one year of birth at a time, and every week begins with 1963.
  claim if @refused_offer is some(offered) { offered.reading == @cast.reading }
  claim if @made_call is some(made) { made.before.reading == @cast.reading }
  claim if @hour == :prologue { @cast.reading == :as_1963 }

  // Once you sleep on it, it's for good, whatever moves are added later.
  claim every method { keeps_what_is_slept_on(old self, self) }
  claim every method {
    if is_slept_on(old @hour, :monday) { @cast.reading == old @cast.reading }
  }

// No day that's been slept on comes round again, and its answer stands. Apart from tonight's call,
// which going to bed makes final, its stranger neither loses a part nor gains one.
spec fn keeps_what_is_slept_on(before: Week, after: Week) -> Bool {
  has_slept = before.hour is :evening(today) and is_slept_on(after.hour, today)
  settled = if has_slept { before.cast } else { before.before_call() }
  every day: Day {
    if is_slept_on(before.hour, day) {
      is_slept_on(after.hour, day)
        and (after.cast.share(day.stranger) == 0) == (before.cast.share(day.stranger) == 0)
        and has_same_parts(settled, after.before_call(), day.stranger)
    }
  }
}

spec fn has_same_parts(before: Cast, after: Cast, person: Person) -> Bool {
  every part: Part {
    (after.holder(part) == person) == (before.holder(part) == person)
  }
}

pub fn Week.new() -> Week {
  claim result.hour == :prologue and result.cast.reading == :as_1963
  claim every part: Part { result.cast.holder(part) == part.sibling }

  Week {}
}

// The day whose stranger is waiting for an answer.
pub fn Week.asking(self) -> Day? {
  claim every day: Day { (result == some(day)) == (@hour == :morning(day)) }

  if @hour is :morning(day) { day } else { none }
}

// The cast without tonight's call, if there's been one.
pub fn Week.before_call(self) -> Cast {
  if @made_call is some(made) { made.before } else { @cast }
}

pub fn Week.turned_away(self) -> List<Person> {
  claim every person in result { person.is_stranger }
  claim every day: Day {
    is_answered = @hour == :evening(day) or is_slept_on(@hour, day)
    result.has(day.stranger) == (is_answered and @cast.share(day.stranger) == 0)
  }

  Day.all
    .filter(day => @hour.has_answered(day) and @cast.share(day.stranger) == 0)
    .map(day => day.stranger)
}

pub fn Week.sleep(edit self) {
  claim identical(@cast, old @cast)

  // No day is skipped, and nobody can be slept on without an answer.
  claim match old @hour {
    :prologue => @hour == :morning(:monday)
    :evening(:saturday) => @hour == :reunion
    :evening(day) => @hour is :morning(next) and Int(next) == Int(day) + 1
    :morning(_) | :reunion => @hour == old @hour
  }

  @refused_offer = none
  @made_call = none
  @hour = match @hour {
    :prologue => :morning(:monday)
    :evening(day) => if Day.all.get(Int(day) + 1) is some(next) { :morning(next) } else { :reunion }
    :morning(_) | :reunion => @hour
  }
}
