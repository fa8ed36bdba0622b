// Everyone who can be in the family stories: your four real siblings, and then the six strangers
// in the order that they appear. You aren't among them, since you always held the camera.
import json { Json }

pub type Kin = sister | brother

pub table Person | called: Str | kin: Kin | died: Int? | is_stranger: Bool {
  ruth           | "Ruth"      | :sister  | none       | false
  danny          | "Danny"     | :brother | none       | false
  josie          | "Josie"     | :sister  | none       | false
  kit            | "Kit"       | :brother | none       | false
  felix          | "Felix"     | :brother | none       | true
  nell           | "Nell"      | :sister  | none       | true
  gus            | "Gus"       | :brother | none       | true
  iris           | "Iris"      | :sister  | 1989       | true
  otto           | "Otto"      | :brother | none       | true
  vera           | "Vera"      | :sister  | none       | true
}

pub Person is Json

pub const siblings: List<Person> = Person.all.filter(person => not person.is_stranger)

// The last figure of Felix's year is smudged, so there are two ways to read it.
pub table Reading | year: Int {
  as_1963         | 1963
  as_1968         | 1968
}

pub Reading is Json

// There's no year of birth without a reading, so nothing can go by Felix's other year by mistake.
pub fn Person.born(self, reading: Reading) -> Int {
  match self {
    :ruth => 1961
    :danny => 1964
    :josie => 1967
    :kit => 1972
    :felix => reading.year
    :nell => 1973
    :gus => 1957
    :iris => 1966
    :otto => 1971
    :vera => 1965
  }
}

pub fn Person.age_in(self, year: Int, reading: Reading) -> Int { year - @born(reading) }

// The year that you read is the year that Felix was born, and nobody else's is in doubt.
pub proof fn only_felix_is_in_doubt(person: Person) {
  claim if person == :felix {
    person.born(:as_1963) == 1963 and person.born(:as_1968) == 1968
  } else {
    person.born(:as_1963) == person.born(:as_1968)
  }
}
