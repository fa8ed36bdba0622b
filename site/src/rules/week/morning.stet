// The morning's moves: trying parts on, reading Felix's year, and answering.
part of week

pub fn Week.give(edit self, part: Part) {
  claim @hour == old @hour
  claim if @hour is :morning(day) and (old @cast).obstacle(part, day.stranger) is none {
    @cast.holder(part) == day.stranger
  } else {
    identical(@cast, old @cast)
  }

  claim every other: Part {
    other == part or @cast.holder(other) == (old @cast).holder(other)
  }

  day = @asking() else return
  _ = @cast.give(part, day.stranger)
  proof other_shares_stay(old @cast, @cast, day.stranger)
}

// Only today's stranger gives anything back. Earlier ones keep what they were given.
pub fn Week.take_back(edit self, part: Part) {
  claim @hour == old @hour
  claim if @hour is :morning(day) and (old @cast).holder(part) == day.stranger {
    @cast.holder(part) == part.sibling
  } else {
    identical(@cast, old @cast)
  }

  claim every other: Part {
    other == part or @cast.holder(other) == (old @cast).holder(other)
  }

  day = @asking() else return
  if @cast.holder(part) == day.stranger { @cast.restore(part) }
  proof other_shares_stay(old @cast, @cast, day.stranger)
}

// Felix's year can be read either way until you've answered him.
pub fn Week.read_year(edit self, reading: Reading) {
  claim @hour == old @hour
  claim if @hour == :morning(:monday) {
    @cast.reading == reading and changes_only(old @cast, @cast, :felix)
  } else {
    identical(self, old self)
  }

  if @hour != :morning(:monday) { return }
  @cast.read_year(reading)
  proof other_shares_stay(old @cast, @cast, :felix)
}

pub fn Week.can_welcome(self) -> Bool {
  claim result == any day: Day {
    @hour == :morning(day) and @cast.share(day.stranger) >= day.asks
  }

  @hour is :morning(day) and @cast.share(day.stranger) >= day.asks
}

pub fn Week.welcome(edit self) {
  claim identical(@cast, old @cast)
  claim if old @hour is :morning(day) {
    @hour == if @cast.share(day.stranger) >= day.asks { Hour.evening(day) } else { old @hour }
  } else {
    @hour == old @hour
  }

  if @asking() is some(day) and @can_welcome() { @hour = :evening(day) }
}

// Whatever the stranger was trying on goes back to the siblings.
pub fn Week.turn_away(edit self) {
  claim if old @hour is :morning(day) {
    @hour == :evening(day) and @refused_offer == some(old @cast) and every part: Part {
      holder = (old @cast).holder(part)
      @cast.holder(part) == if holder == day.stranger { part.sibling } else { holder }
    }
  } else {
    identical(self, old self)
  }

  day = @asking() else return
  @refused_offer = @cast
  @cast = @cast.without(day.stranger)
  proof other_shares_stay(old @cast, @cast, day.stranger)
  @hour = :evening(day)
}
