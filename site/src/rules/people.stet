// Everyone who can be in the family stories: your four real siblings, and then the six strangers
// in the order that they appear. You aren't among them, since you always held the camera.
import json { Json }

pub type Kin = sister | brother

pub table Person | called: Str | kin: Kin | born: Int | died: Int? | is_stranger: Bool {
  ruth           | "Ruth"      | :sister  | 1961      | none       | false
  danny          | "Danny"     | :brother | 1964      | none       | false
  josie          | "Josie"     | :sister  | 1967      | none       | false
  kit            | "Kit"       | :brother | 1972      | none       | false
  felix          | "Felix"     | :brother | 1963      | none       | true
  nell           | "Nell"      | :sister  | 1973      | none       | true
  gus            | "Gus"       | :brother | 1957      | none       | true
  iris           | "Iris"      | :sister  | 1966      | 1989       | true
  otto           | "Otto"      | :brother | 1971      | none       | true
  vera           | "Vera"      | :sister  | 1965      | none       | true
}

pub Person is Json

pub const siblings: List<Person> = Person.all.filter(person => not person.is_stranger)

pub fn Person.age_in(self, year: Int) -> Int { year - @born }
