// Every move as one type, and what's true of playing any of them at any hour.
part of week

pub type Move =
  | give(Part)
  | take_back(Part)
  | read_year(Reading)
  | welcome
  | turn_away
  | reconsider
  | sleep
  | ring(Call)
  | take_back_call

// A move that doesn't belong to the hour does nothing. The claims go through a day in order, from
// the morning to the night, and end with what stays true of an answer afterwards.
pub fn Week.play(edit self, move: Move) {
  // In the morning, each move does what it's named for, and touches no other stranger's parts.
  claim if old @hour is :morning(day) {
    stranger = day.stranger
    match move {
      :give(part) => if (old @cast).obstacle(part, stranger) is none {
        @cast.holder(part) == stranger
      }
      :take_back(part) => @cast.holder(part) != stranger
      :read_year(_) => @hour == old @hour
      :welcome =>
        identical(@cast, old @cast) and (@hour == :evening(day)) == (old self).can_welcome()
      :turn_away => @hour == :evening(day) and @cast.share(stranger) == 0
      :reconsider | :sleep | :ring(_) | :take_back_call => self == old self
    }
  }

  claim if old @hour is :morning(day) { changes_only(old @cast, @cast, day.stranger) }

  // Felix's year changes only by reading it on Monday morning, which always works. He then keeps
  // just those of his parts that still suit him, and no other part moves.
  claim if move is :read_year(reading) and old @hour == :morning(:monday) {
    @cast.reading == reading and every part: Part {
      holder = (old @cast).holder(part)
      is_lost = holder == :felix and not suits(:felix, part, reading)
      @cast.holder(part) == if is_lost { part.sibling } else { holder }
    }
  } else {
    @cast.reading == old @cast.reading and (move is not :read_year(_) or self == old self)
  }

  // At night, a call is made just when the rules allow it, and then moves just what was chosen.
  claim if move is :ring(call) {
    if old @made_call is none and may_call(old @cast, old @hour, call) {
      @made_call is not none and moves_just(old @cast, @cast, call)
    } else {
      self == old self
    }
  }

  // Thinking again reopens the morning, and no other move does.
  claim if old @hour is :evening(day) { (@hour == :morning(day)) == (move == :reconsider) }

  // Only sleep makes an answer final, and only one day's at a time.
  claim every day: Day {
    is_tonight = move == :sleep and old @hour == :evening(day)
    is_slept_on(@hour, day) == (is_slept_on(old @hour, day) or is_tonight)
  }

  // While a stranger's answer stands, they neither lose a part nor gain one, unless this move makes
  // or undoes a call to them.
  claim every day: Day {
    is_rung = match move {
      :ring(call) => (old @cast).holder(call.part) == day.stranger
      :take_back_call | :reconsider =>
        old @made_call is some(made) and made.before.holder(made.call.part) == day.stranger
      else => false
    }

    if (old @hour).has_answered(day) and @hour.has_answered(day) and not is_rung {
      has_same_parts(old @cast, @cast, day.stranger)
    }
  }

  // Someone who has been welcomed keeps all the parts that they asked for, or as many others.
  claim every day: Day {
    was_welcomed = (old @hour).has_answered(day) and (old @cast).share(day.stranger) > 0
    if was_welcomed { @cast.share(day.stranger) >= day.asks }
  }

  // Nothing but thinking again on its own night gives a part to a stranger who was turned away.
  claim every day: Day {
    is_reopened = move == :reconsider and old @hour == :evening(day)
    if (old self).turned_away().has(day.stranger) and not is_reopened {
      @turned_away().has(day.stranger) and every part: Part { @cast.holder(part) != day.stranger }
    }
  }

  match move {
    :give(part) => @give(part)
    :take_back(part) => @take_back(part)
    :read_year(reading) => @read_year(reading)
    :welcome => @welcome()
    :turn_away => @turn_away()
    :reconsider => @reconsider()
    :sleep => @sleep()
    :ring(call) => @ring(call)
    :take_back_call => @take_back_call()
  }
}

// This is only for claims, which can't call a method that edits.
pub fn after_move(week: Week, move: Move) -> Week {
  var next = copy week
  next.play(move)
  next
}
