// Which of the six endings a cast leads to.
import json { Json }
import ./cast { Cast }
import ./character { character_of, family, is_burdened }
import ./parts { Part }
import ./people { Person, siblings }

pub type Ending = as_it_was | much_the_same | scapegoat | spare_chair | cuckoos | room_for_all
pub Ending is Json

pub fn vanished(cast: Cast) -> List<Person> {
  // Nobody vanishes while holding a part.
  claim every part: Part { not result.has(cast.holder(part)) }
  claim every person: Person {
    result.has(person) == (cast.share(person) == 0 and not person.is_stranger)
  }

  claim (result.size == siblings.size) == (every part: Part { cast.holder(part).is_stranger })

  siblings.filter(sibling => cast.share(sibling) == 0)
}

// What each ending's hint and last words tell the player about the family.
spec fn describes(ending: Ending, cast: Cast) -> Bool {
  has_stranger = any part: Part { cast.holder(part).is_stranger }
  has_sibling = any part: Part { not cast.holder(part).is_stranger }
  has_all_four = every person: Person { person.is_stranger or cast.share(person) > 0 }
  is_sibling_burdened = any person: Person { not person.is_stranger and is_burdened(cast, person) }
  is_stranger_burdened = any person: Person { person.is_stranger and is_burdened(cast, person) }

  match ending {
    :as_it_was => not has_stranger
    :much_the_same => has_stranger and has_all_four and is_sibling_burdened
    :scapegoat => has_all_four and not is_sibling_burdened and is_stranger_burdened
    :spare_chair => has_sibling and not has_all_four
    :cuckoos => not has_sibling
    :room_for_all =>
      has_stranger and has_all_four and not is_sibling_burdened and not is_stranger_burdened
  }
}

pub fn ending_of(cast: Cast) -> Ending {
  claim describes(result, cast)

  // The last words never mourn the four while one of them is at the table.
  claim every person: Person {
    if not person.is_stranger and cast.share(person) > 0 { result != :cuckoos }
  }

  // Nor do they pass over the loss of one.
  claim every person: Person {
    if not person.is_stranger and cast.share(person) == 0 { result is :spare_chair | :cuckoos }
  }

  characters = family(cast)

  // A sibling can only have vanished if a stranger has come.
  prove every person: Person {
    if not person.is_stranger and cast.share(person) == 0 {
      characters.any(it => it.person.is_stranger)
    }
  } by {
    played = Part.all.first_where(part => part.sibling == person)
    prove played is some(part) and cast.holder(part).is_stranger
  }

  prove if vanished(cast).first() is some(lost) { not lost.is_stranger and cast.share(lost) == 0 }
  if not characters.any(it => it.person.is_stranger) { return :as_it_was }
  if vanished(cast).size == siblings.size { return :cuckoos }
  if not vanished(cast).is_empty() { return :spare_chair }

  burdened = characters.filter(it => it.manner().is_burden)

  // That list has everyone who is burdened, and nobody else.
  prove every person: Person {
    if is_burdened(cast, person) {
      any it in burdened { it.person == person }
    }
  } by {
    if character_of(cast, person) is some(character) { prove characters.has(character) }
  }

  prove every it in burdened { is_burdened(cast, it.person) }
  prove if burdened.first() is some(it) { is_burdened(cast, it.person) }
  if burdened.is_empty() { return :room_for_all }
  if burdened.all(it => it.person.is_stranger) { :scapegoat } else { :much_the_same }
}

// The descriptions don't overlap, so the one that's true decides the ending.
pub proof fn one_ending_fits(cast: Cast, ending: Ending) {
  require describes(ending, cast)
  claim ending_of(cast) == ending
}
