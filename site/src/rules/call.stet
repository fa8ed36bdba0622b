// A telephone call, which asks a stranger for a part back, and what it does to the cast.
import json { Json }
import ./cast { Cast }
import ./parts { Part, suits }

// The stranger who holds `part` gives it up, and takes `exchange` instead, if there is one.
pub data Call { part: Part, exchange: Part? = none }
pub Call is Json

// What a stranger who asked for `asks` parts will agree to.
pub spec fn is_fair(cast: Cast, call: Call, asks: Int) -> Bool {
  stranger = cast.holder(call.part)
  taken = call.exchange else return cast.share(stranger) > asks
  not cast.holder(taken).is_stranger and suits(stranger, taken) and every kept: Part {
    if kept != call.part and cast.holder(kept) == stranger { kept.anecdote != taken.anecdote }
  }
}

// The part goes to its real sibling and the exchange to the stranger, and nothing else moves.
pub spec fn moves_just(before: Cast, after: Cast, call: Call) -> Bool {
  every part: Part {
    after.holder(part)
      == if part == call.part {
        part.sibling
      } else if call.exchange == some(part) {
        before.holder(call.part)
      } else {
        before.holder(part)
      }
  }
}

// The cast that a call leaves, or none if its stranger, who asked for `asks` parts, won't agree.
pub fn after_call(cast: Cast, call: Call, asks: Int) -> Cast? {
  proved require cast.holder(call.part).is_stranger
  claim (result is not none) == is_fair(cast, call, asks)
  claim if result is some(after) { moves_just(cast, after, call) }

  stranger = cast.holder(call.part)
  var after = copy cast
  after.restore(call.part)
  is_agreed = if call.exchange is some(taken) {
    taken != call.part and after.give(taken, stranger)
  } else {
    cast.share(stranger) > asks
  }

  if is_agreed { after } else { none }
}
