// Who sits where at the reunion's table.
import ./cast { Cast }
import ./character { Character, character_of }
import ./ending { ending_of }
import ./parts { Part }
import ./people { Person }

pub type Seat = mum | you | guest(Character) | empty_chair(Person)

// A place is laid for each real sibling, even one who has vanished.
fn seat_of(cast: Cast, person: Person) -> Seat? {
  claim match result {
    some(:guest(character)) => character_of(cast, person) == some(character)
    some(:empty_chair(sibling)) =>
      sibling == person and not person.is_stranger and cast.share(person) == 0
    some(:mum | :you) => false
    none => person.is_stranger and cast.share(person) == 0
  }

  if character_of(cast, person) is some(character) { return :guest(character) }
  if person.is_stranger { none } else { :empty_chair(person) }
}

// The children sit eldest first, with Mum in the middle. You only get into the picture in the one
// ending where somebody takes the camera from you.
pub fn seating(cast: Cast) -> List<Seat> {
  // Nobody vanishes while holding a part.
  claim every part: Part {
    character_of(cast, cast.holder(part)) is some(character) and result.has(:guest(character))
  }

  claim every seat in result {
    if seat is :guest(character) { character_of(cast, character.person) == some(character) }
  }

  claim every person: Person {
    result.has(:empty_chair(person)) == (not person.is_stranger and cast.share(person) == 0)
  }

  claim result.has(:mum)
  claim result.has(:you) == (ending_of(cast) == :room_for_all)

  eldest_first = Person.all.sorted_by(it => it.born(cast.reading))
  var seats = eldest_first.filter_map(person => seat_of(cast, person))

  // Each child's place is laid before Mum and you squeeze in, and no other is.
  prove every person: Person {
    (if character_of(cast, person) is some(character) { seats.has(:guest(character)) })
      and (if not person.is_stranger and cast.share(person) == 0 {
        seats.has(:empty_chair(person))
      })
  } by {
    prove eldest_first.has(person)
  }

  prove every seat in seats {
    any person: Person { seat_of(cast, person) == some(seat) }
  }

  prove not seats.has(:you)
  prove every person: Person {
    if seats.has(:empty_chair(person)) { not person.is_stranger and cast.share(person) == 0 }
  }

  if ending_of(cast) == :room_for_all { seats.push(:you) }
  seats.insert(seats.size / 2, :mum)
  seats
}
