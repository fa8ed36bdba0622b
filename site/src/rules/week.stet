// The week: a stranger each morning, your answer by evening, perhaps a telephone call at night, and
// the reunion on Sunday.
import ./calendar { Day, Hour, is_slept_on }
import ./call {
  Call, after_call, calls_about, comes_before, is_fair, moves_just, shares_after_call,
}
import ./cast { Cast, changes_only, other_shares_stay }
import ./parts { Part, suits }
import ./people { Person, Reading }

// A stranger has nothing before their day, and once answered, nothing or all that they asked for.
spec fn fits_hour(cast: Cast, hour: Hour) -> Bool {
  every day: Day {
    share = cast.share(day.stranger)
    (hour.has_met(day) or share == 0)
      and if hour.has_answered(day) { share == 0 or share >= day.asks }
  }
}

// It's night, the part is held by a stranger from an earlier day, and they agree to the exchange.
pub spec fn may_call(cast: Cast, hour: Hour, call: Call) -> Bool {
  hour is :evening(today) and any day: Day {
    Int(day) < Int(today)
      and cast.holder(call.part) == day.stranger
      and is_fair(cast, call, day.asks)
  }
}

pub data MadeCall { call: Call, before: Cast }

// The parts that today's stranger is trying on are in the cast already, so a morning's
// experiments keep the same rules as everything else.
pub type Week {
  pub readonly cast: Cast = Cast(),
  pub readonly hour: Hour = :prologue,

  // The cast as it was when tonight's stranger was turned away, in case you think again.
  pub readonly refused_offer: Cast? = none,

  // Tonight's call and the cast just before it, in case you take it back.
  pub readonly made_call: MadeCall? = none,
}
  claim fits_hour(@cast, @hour)

  // The night has had just the one call, which keeps the rules and moved just what was chosen.
  claim if @made_call is some(made) {
    fits_hour(made.before, @hour)
      and may_call(made.before, @hour, made.call)
      and moves_just(made.before, @cast, made.call)
  }

  // An offer is kept just for the night of its refusal, and differs only by that stranger's parts.
  claim (@refused_offer is not none) == (@hour is :evening(day) and @cast.share(day.stranger) == 0)
  claim if @refused_offer is some(offered) and @hour is :evening(day) {
    every part: Part {
      holder = offered.holder(part)
      answered = if @made_call is some(made) {
        made.before.holder(part)
      } else {
        @cast.holder(part)
      }

      answered == if holder == day.stranger { part.sibling } else { holder }
    }
  }

  // Felix has one year of birth at a time, and every week begins with 1963.
  claim if @refused_offer is some(offered) { offered.reading == @cast.reading }
  claim if @made_call is some(made) { made.before.reading == @cast.reading }
  claim if @hour == :prologue { @cast.reading == :as_1963 }

  // Once you sleep on it, it's for good, whatever moves are added later.
  claim every method { keeps_what_is_slept_on(old self, self) }
  claim every method {
    if is_slept_on(old @hour, :monday) { @cast.reading == old @cast.reading }
  }

// No day that's been slept on comes round again, and its answer stands. Apart from tonight's call,
// which going to bed makes final, its stranger neither loses a part nor gains one.
spec fn keeps_what_is_slept_on(before: Week, after: Week) -> Bool {
  has_slept = before.hour is :evening(today) and is_slept_on(after.hour, today)
  settled = if has_slept { before.cast } else { before.before_call() }
  every day: Day {
    if is_slept_on(before.hour, day) {
      is_slept_on(after.hour, day)
        and (after.cast.share(day.stranger) == 0) == (before.cast.share(day.stranger) == 0)
        and has_same_parts(settled, after.before_call(), day.stranger)
    }
  }
}

spec fn has_same_parts(before: Cast, after: Cast, person: Person) -> Bool {
  every part: Part {
    (after.holder(part) == person) == (before.holder(part) == person)
  }
}

pub fn Week.new() -> Week {
  claim result.hour == :prologue and result.cast.reading == :as_1963
  claim every part: Part { result.cast.holder(part) == part.sibling }

  Week {}
}

// The day whose stranger is waiting for an answer.
pub fn Week.asking(self) -> Day? {
  claim every day: Day { (result == some(day)) == (@hour == :morning(day)) }

  if @hour is :morning(day) { day } else { none }
}

pub fn Week.give(edit self, part: Part) {
  claim @hour == old @hour
  claim if @hour is :morning(day) and (old @cast).obstacle(part, day.stranger) is none {
    @cast.holder(part) == day.stranger
  } else {
    identical(@cast, old @cast)
  }

  claim every other: Part {
    other == part or @cast.holder(other) == (old @cast).holder(other)
  }

  day = @asking() else return
  _ = @cast.give(part, day.stranger)
  proof other_shares_stay(old @cast, @cast, day.stranger)
}

// Only today's stranger gives anything back. Earlier ones keep what they were given.
pub fn Week.take_back(edit self, part: Part) {
  claim @hour == old @hour
  claim if @hour is :morning(day) and (old @cast).holder(part) == day.stranger {
    @cast.holder(part) == part.sibling
  } else {
    identical(@cast, old @cast)
  }

  claim every other: Part {
    other == part or @cast.holder(other) == (old @cast).holder(other)
  }

  day = @asking() else return
  if @cast.holder(part) == day.stranger { @cast.restore(part) }
  proof other_shares_stay(old @cast, @cast, day.stranger)
}

// Felix's year can be read either way until you've answered him.
pub fn Week.read_year(edit self, reading: Reading) {
  claim @hour == old @hour
  claim if @hour == :morning(:monday) {
    @cast.reading == reading and changes_only(old @cast, @cast, :felix)
  } else {
    identical(self, old self)
  }

  if @hour != :morning(:monday) { return }
  @cast.read_year(reading)
  proof other_shares_stay(old @cast, @cast, :felix)
}

pub fn Week.can_welcome(self) -> Bool {
  claim result == any day: Day {
    @hour == :morning(day) and @cast.share(day.stranger) >= day.asks
  }

  @hour is :morning(day) and @cast.share(day.stranger) >= day.asks
}

pub fn Week.welcome(edit self) {
  claim identical(@cast, old @cast)
  claim if old @hour is :morning(day) {
    @hour == if @cast.share(day.stranger) >= day.asks { Hour.evening(day) } else { old @hour }
  } else {
    @hour == old @hour
  }

  if @asking() is some(day) and @can_welcome() { @hour = :evening(day) }
}

// Whatever the stranger was trying on goes back to the siblings.
pub fn Week.turn_away(edit self) {
  claim if old @hour is :morning(day) {
    @hour == :evening(day) and @refused_offer == some(old @cast) and every part: Part {
      holder = (old @cast).holder(part)
      @cast.holder(part) == if holder == day.stranger { part.sibling } else { holder }
    }
  } else {
    identical(self, old self)
  }

  day = @asking() else return
  @refused_offer = @cast
  @cast = @cast.without(day.stranger)
  proof other_shares_stay(old @cast, @cast, day.stranger)
  @hour = :evening(day)
}

// The cast without tonight's call, if there's been one.
pub fn Week.before_call(self) -> Cast {
  if @made_call is some(made) { made.before } else { @cast }
}

// The day of the stranger who holds this part, if you can ring them now.
pub fn Week.day_to_ring(self, part: Part) -> Day? {
  claim every day: Day {
    is_earlier = @hour is :evening(today) and Int(day) < Int(today)
    (result == some(day))
      == (is_earlier and @made_call is none and @cast.holder(part) == day.stranger)
  }

  :evening(today) = @hour else return none
  if @made_call is not none { return none }
  Day.all.first_where(day => Int(day) < Int(today) and @cast.holder(part) == day.stranger)
}

fn Week.allows(self, call: Call) -> Bool {
  claim result == (@made_call is none and may_call(@cast, @hour, call))

  day = @day_to_ring(call.part) else return false
  after_call(@cast, call, day.asks) is not none
}

// The ways in which you can ask for a part back now.
pub fn Week.calls_for(self, part: Part) -> List<Call> {
  claim every call: Call {
    result.has(call) == (call.part == part and @made_call is none and may_call(@cast, @hour, call))
  }

  claim every later in 0..result.size {
    every earlier in 0..later { comes_before(result[earlier], result[later]) }
  }

  calls_about(part).filter(call => @allows(call))
}

pub fn Week.can_call(self) -> Bool {
  claim result == (@made_call is none and any call: Call { may_call(@cast, @hour, call) })

  prove every part: Part {
    if @calls_for(part).first() is some(call) {
      @made_call is none and may_call(@cast, @hour, call)
    }
  }

  Part.all.any(part => not @calls_for(part).is_empty())
}

// A call that breaks any rule does nothing at all.
pub fn Week.ring(edit self, call: Call) {
  claim @hour == old @hour and @refused_offer == old @refused_offer
  claim if old @made_call is none and may_call(old @cast, @hour, call) {
    @made_call == some(MadeCall { call, before: old @cast }) and moves_just(old @cast, @cast, call)
  } else {
    identical(self, old self)
  }

  day = @day_to_ring(call.part) else return
  after = after_call(@cast, call, day.asks) else return
  proof shares_after_call(@cast, after, call)
  @made_call = MadeCall { call, before: @cast }
  @cast = after
}

pub fn Week.take_back_call(edit self) {
  claim @hour == old @hour and @refused_offer == old @refused_offer
  claim @made_call is none and identical(@cast, (old self).before_call())

  made = @made_call.take() else return
  proof shares_after_call(made.before, @cast, made.call)
  @cast = made.before
}

// An answer can be changed until you've slept on it. The call is undone, and a refused offer comes
// back.
pub fn Week.reconsider(edit self) {
  claim identical(@cast, (old @refused_offer) else (old self).before_call())
  claim @hour == if old @hour is :evening(day) { Hour.morning(day) } else { old @hour }

  :evening(day) = @hour else return
  @take_back_call()
  if @refused_offer.take() is some(offered) { @cast = offered }
  proof other_shares_stay((old self).before_call(), @cast, day.stranger)
  @hour = :morning(day)
}

pub fn Week.sleep(edit self) {
  claim identical(@cast, old @cast)

  // No day is skipped, and nobody can be slept on without an answer.
  claim match old @hour {
    :prologue => @hour == :morning(:monday)
    :evening(:saturday) => @hour == :reunion
    :evening(day) => @hour is :morning(next) and Int(next) == Int(day) + 1
    :morning(_) | :reunion => @hour == old @hour
  }

  @refused_offer = none
  @made_call = none
  @hour = match @hour {
    :prologue => :morning(:monday)
    :evening(day) => if Day.all.get(Int(day) + 1) is some(next) { :morning(next) } else { :reunion }
    :morning(_) | :reunion => @hour
  }
}

pub type Move =
  | give(Part)
  | take_back(Part)
  | read_year(Reading)
  | welcome
  | turn_away
  | reconsider
  | sleep
  | ring(Call)
  | take_back_call

// A move that doesn't belong to the hour does nothing.
pub fn Week.play(edit self, move: Move) {
  // While a stranger's answer stands, they neither lose a part nor gain one, unless this move makes
  // or undoes a call to them.
  claim every day: Day {
    is_rung = match move {
      :ring(call) => (old @cast).holder(call.part) == day.stranger
      :take_back_call | :reconsider =>
        old @made_call is some(made) and made.before.holder(made.call.part) == day.stranger
      else => false
    }

    if (old @hour).has_answered(day) and @hour.has_answered(day) and not is_rung {
      has_same_parts(old @cast, @cast, day.stranger)
    }
  }

  // Someone who has been welcomed keeps all the parts that they asked for, or as many others.
  claim every day: Day {
    was_welcomed = (old @hour).has_answered(day) and (old @cast).share(day.stranger) > 0
    if was_welcomed { @cast.share(day.stranger) >= day.asks }
  }

  // A call is made just when the rules allow it, and then moves just what was chosen.
  claim if move is :ring(call) {
    if old @made_call is none and may_call(old @cast, old @hour, call) {
      @made_call is not none and moves_just(old @cast, @cast, call)
    } else {
      self == old self
    }
  }

  // Felix's year changes only by reading it on Monday morning, which always works. He then keeps
  // just those of his parts that still suit him, and no other part moves.
  claim if move is :read_year(reading) and old @hour == :morning(:monday) {
    @cast.reading == reading and every part: Part {
      holder = (old @cast).holder(part)
      is_lost = holder == :felix and not suits(:felix, part, reading)
      @cast.holder(part) == if is_lost { part.sibling } else { holder }
    }
  } else {
    @cast.reading == old @cast.reading and (move is not :read_year(_) or self == old self)
  }

  // Only sleep makes an answer final, and only one day's at a time.
  claim every day: Day {
    is_tonight = move == :sleep and old @hour == :evening(day)
    is_slept_on(@hour, day) == (is_slept_on(old @hour, day) or is_tonight)
  }

  // A morning's moves touch no other stranger's parts.
  claim if old @hour is :morning(day) { changes_only(old @cast, @cast, day.stranger) }

  // Each move does what it's named for, when it belongs to the hour.
  claim if old @hour is :morning(day) {
    stranger = day.stranger
    match move {
      :give(part) => if (old @cast).obstacle(part, stranger) is none {
        @cast.holder(part) == stranger
      }
      :take_back(part) => @cast.holder(part) != stranger
      :read_year(_) => @hour == old @hour and (day == :monday or self == old self)
      :welcome =>
        identical(@cast, old @cast) and (@hour == :evening(day)) == (old self).can_welcome()
      :turn_away => @hour == :evening(day) and @cast.share(stranger) == 0
      :reconsider | :sleep | :ring(_) | :take_back_call => self == old self
    }
  }

  claim if old @hour is :evening(day) { (@hour == :morning(day)) == (move == :reconsider) }

  // Nothing but thinking again on its own night gives a part to a stranger who was turned away.
  claim every day: Day {
    is_reopened = move == :reconsider and old @hour == :evening(day)
    if (old self).turned_away().has(day.stranger) and not is_reopened {
      @turned_away().has(day.stranger) and every part: Part { @cast.holder(part) != day.stranger }
    }
  }

  match move {
    :give(part) => @give(part)
    :take_back(part) => @take_back(part)
    :read_year(reading) => @read_year(reading)
    :welcome => @welcome()
    :turn_away => @turn_away()
    :reconsider => @reconsider()
    :sleep => @sleep()
    :ring(call) => @ring(call)
    :take_back_call => @take_back_call()
  }
}

// Whichever answer you give, and whatever call you then make, thinking again leaves the morning
// just as it was.
pub proof fn answers_can_be_undone(morning: Week, answer: Move) {
  require morning.hour is :morning(_) and (answer == :welcome or answer == :turn_away)
  claim after_move(after_move(morning, answer), :reconsider) == morning
  claim every call: Call {
    after_move(after_move(after_move(morning, answer), :ring(call)), :reconsider) == morning
  }
}

// Taking back a call leaves the night just as it was, so you may make another. And thinking again
// leads to the same morning as it would have without the call.
pub proof fn calls_can_be_undone(night: Week, call: Call) {
  spec called = after_move(night, :ring(call))

  require night.made_call is none

  claim after_move(called, :take_back_call) == night
  claim after_move(called, :reconsider) == after_move(night, :reconsider)
}

// Vera has no answers to give, since there's no night after hers.
pub proof fn vera_is_never_rung(week: Week) {
  claim if week.made_call is some(made) { made.before.holder(made.call.part) != :vera }
}

// This is only for claims, which can't call a method that edits.
pub fn after_move(week: Week, move: Move) -> Week {
  var next = copy week
  next.play(move)
  next
}

pub fn Week.turned_away(self) -> List<Person> {
  claim every person in result { person.is_stranger }
  claim every day: Day {
    is_answered = @hour == :evening(day) or is_slept_on(@hour, day)
    result.has(day.stranger) == (is_answered and @cast.share(day.stranger) == 0)
  }

  Day.all
    .filter(day => @hour.has_answered(day) and @cast.share(day.stranger) == 0)
    .map(day => day.stranger)
}
