// A telephone call, which asks a stranger for a part back, and what it does to the cast.
import json { Json }
import ./cast { Cast, other_shares_stay }
import ./parts { Part, suits }
import ./people { Person }

// The stranger who holds `part` gives it up, and takes `exchange` instead, if there is one.
pub data Call { part: Part, exchange: Part? = none }
pub Call is Json

// Nothing in exchange comes first, and then each exchange in the album's order.
pub spec fn comes_before(one: Call, other: Call) -> Bool {
  other.exchange is some(later) and if one.exchange is some(earlier) { Int(earlier) < Int(later) }
}

// Every way to ask for a part back, whether or not it's allowed.
pub fn calls_about(part: Part) -> List<Call> {
  claim every call: Call { result.has(call) == (call.part == part) }
  claim every later in 0..result.size {
    every earlier in 0..later { comes_before(result[earlier], result[later]) }
  }

  var calls = Part.all.map(exchange => Call { part, exchange })
  calls.insert(0, Call { part })
  calls
}

// What a stranger who asked for `asks` parts will agree to.
pub spec fn is_fair(cast: Cast, call: Call, asks: Int) -> Bool {
  stranger = cast.holder(call.part)
  taken = call.exchange else return cast.share(stranger) > asks
  not cast.holder(taken).is_stranger and suits(stranger, taken, cast.reading) and every kept: Part {
    if kept != call.part and cast.holder(kept) == stranger { kept.anecdote != taken.anecdote }
  }
}

// The part goes to its real sibling and the exchange to the stranger, and nothing else moves.
pub spec fn moves_just(before: Cast, after: Cast, call: Call) -> Bool {
  after.reading == before.reading and every part: Part {
    after.holder(part)
      == if part == call.part {
        part.sibling
      } else if call.exchange == some(part) {
        before.holder(call.part)
      } else {
        before.holder(part)
      }
  }
}

// The cast that a call leaves, or none if its stranger, who asked for `asks` parts, won't agree.
pub fn after_call(cast: Cast, call: Call, asks: Int) -> Cast? {
  proved require cast.holder(call.part).is_stranger
  claim (result is not none) == is_fair(cast, call, asks)
  claim if result is some(after) { moves_just(cast, after, call) }

  stranger = cast.holder(call.part)
  var after = copy cast
  after.restore(call.part)
  is_agreed = if call.exchange is some(taken) {
    taken != call.part and after.give(taken, stranger)
  } else {
    cast.share(stranger) > asks
  }

  if is_agreed { after } else { none }
}

// A call costs its stranger one part if there's no exchange, and otherwise none. It costs no other
// stranger anything.
pub proof fn shares_after_call(before: Cast, after: Cast, call: Call) {
  spec stranger = before.holder(call.part)

  require stranger.is_stranger and moves_just(before, after, call)
  require if call.exchange is some(taken) { not before.holder(taken).is_stranger }

  claim after.share(stranger) == before.share(stranger) - Int(call.exchange is none)
  claim every person: Person {
    if person.is_stranger and person != stranger { after.share(person) == before.share(person) }
  }

  other_shares_stay(before, after, stranger)
  count_differs_at(
    Part.all,
    Int(call.part),
    part => before.holder(part) == stranger,
    part => before.holder(part) == stranger and part != call.part,
  )

  prove every part: Part {
    if part != (call.exchange else call.part) {
      (after.holder(part) == stranger) == (before.holder(part) == stranger and part != call.part)
    }
  }

  count_differs_at(
    Part.all,
    Int(call.exchange else call.part),
    part => after.holder(part) == stranger,
    part => before.holder(part) == stranger and part != call.part,
  )
}
