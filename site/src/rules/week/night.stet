// The night's moves: making a call, taking it back, and thinking again.
part of week

// The day of the stranger who holds this part, if you can ring them now.
pub fn Week.day_to_ring(self, part: Part) -> Day? {
  claim every day: Day {
    is_earlier = @hour is :evening(today) and Int(day) < Int(today)
    (result == some(day))
      == (is_earlier and @made_call is none and @cast.holder(part) == day.stranger)
  }

  :evening(today) = @hour else return none
  if @made_call is not none { return none }
  Day.all.first_where(day => Int(day) < Int(today) and @cast.holder(part) == day.stranger)
}

fn Week.allows(self, call: Call) -> Bool {
  claim result == (@made_call is none and may_call(@cast, @hour, call))

  day = @day_to_ring(call.part) else return false
  after_call(@cast, call, day.asks) is not none
}

// The ways in which you can ask for a part back now.
pub fn Week.calls_for(self, part: Part) -> List<Call> {
  claim every call: Call {
    result.has(call) == (call.part == part and @made_call is none and may_call(@cast, @hour, call))
  }

  claim every later in 0..result.size {
    every earlier in 0..later { comes_before(result[earlier], result[later]) }
  }

  calls_about(part).filter(call => @allows(call))
}

pub fn Week.can_call(self) -> Bool {
  claim result == (@made_call is none and any call: Call { may_call(@cast, @hour, call) })

  prove every part: Part {
    if @calls_for(part).first() is some(call) {
      @made_call is none and may_call(@cast, @hour, call)
    }
  }

  Part.all.any(part => not @calls_for(part).is_empty())
}

// A call that breaks any rule does nothing at all.
pub fn Week.ring(edit self, call: Call) {
  claim @hour == old @hour and @refused_offer == old @refused_offer
  claim if old @made_call is none and may_call(old @cast, @hour, call) {
    @made_call == some(MadeCall { call, before: old @cast }) and moves_just(old @cast, @cast, call)
  } else {
    identical(self, old self)
  }

  day = @day_to_ring(call.part) else return
  after = after_call(@cast, call, day.asks) else return
  proof shares_after_call(@cast, after, call)
  @made_call = MadeCall { call, before: @cast }
  @cast = after
}

// Vera has no answers to give, since there's no night after hers.
pub proof fn vera_is_never_rung(week: Week) {
  claim if week.made_call is some(made) { made.before.holder(made.call.part) != :vera }
}

pub fn Week.take_back_call(edit self) {
  claim @hour == old @hour and @refused_offer == old @refused_offer
  claim @made_call is none and identical(@cast, (old self).before_call())

  made = @made_call.take() else return
  proof shares_after_call(made.before, @cast, made.call)
  @cast = made.before
}

// An answer can be changed until you've slept on it. The call is undone, and a refused offer comes
// back.
pub fn Week.reconsider(edit self) {
  claim identical(@cast, (old @refused_offer) else (old self).before_call())
  claim @hour == if old @hour is :evening(day) { Hour.morning(day) } else { old @hour }

  :evening(day) = @hour else return
  @take_back_call()
  if @refused_offer.take() is some(offered) { @cast = offered }
  proof other_shares_stay((old self).before_call(), @cast, day.stranger)
  @hour = :morning(day)
}
