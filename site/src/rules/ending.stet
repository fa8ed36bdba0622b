// Which of the six endings a cast leads to.
import json { Json }
import ./cast { Cast }
import ./character { family }
import ./parts { Part }
import ./people { Person, siblings }

pub type Ending = as_it_was | much_the_same | scapegoat | spare_chair | cuckoos | room_for_all
pub Ending is Json

pub fn vanished(cast: Cast) -> List<Person> {
  // Nobody vanishes while holding a part.
  claim every part: Part { not result.has(cast.holder(part)) }
  claim every person: Person {
    result.has(person) == (cast.share(person) == 0 and not person.is_stranger)
  }

  siblings.filter(sibling => cast.share(sibling) == 0)
}

pub fn ending_of(cast: Cast) -> Ending {
  characters = family(cast)
  if not characters.any(it => it.person.is_stranger) { return :as_it_was }
  if vanished(cast).size == siblings.size { return :cuckoos }
  if not vanished(cast).is_empty() { return :spare_chair }

  burdened = characters.filter(it => it.manner().is_burden)
  if burdened.is_empty() { return :room_for_all }
  if burdened.all(it => it.person.is_stranger) { :scapegoat } else { :much_the_same }
}
