// The dozen anecdotes, the three parts in each, and who could have played them.
import json { Json }
import ./people { Person, Reading }

pub table Anecdote | year: Int | title: Str {
  greenhouse       | 1971      | "The Greenhouse"
  christening      | 1973      | "The Christening"
  drought          | 1976      | "The Drowned Village"
  snow             | 1978      | "The Great Snow"
  seaside          | 1980      | "The Drive to the Sea"
  rocket           | 1981      | "The End of the Shed"
  pond             | 1984      | "Admiral on the Ice"
  comet            | 1986      | "The Comet"
  wedding          | 1988      | "Maureen’s Wedding"
  goose            | 1992      | "The Year of the Goose"
  ward             | 1996      | "Ward Nine"
  ashes            | 1999      | "Dad Goes to Sea"
}

// What playing a part does to someone. The order settles ties, so the burdens come first.
pub table Streak | is_burden: Bool {
  dutiful        | true
  blamed         | true
  overlooked     | true
  babied         | true
  daring         | false
  tender         | false
  funny          | false
  curious        | false
}

// `sibling` is who really played the part. Both ends of the range of ages are allowed.
pub table Part | anecdote: Anecdote | sibling: Person | streak: Streak | youngest: Int
    | oldest: Int {
  bowled         | :greenhouse  | :ruth  | :daring     | 8  | 15
  broke_window   | :greenhouse  | :danny | :blamed     | 5  | 12
  not_picked     | :greenhouse  | :josie | :overlooked | 3  | 8
  baby           | :christening | :kit   | :babied     | 0  | 2
  held_baby      | :christening | :ruth  | :dutiful    | 10 | 17
  said_word      | :christening | :josie | :funny      | 4  | 9
  climbed_tower  | :drought     | :ruth  | :daring     | 11 | 19
  saved_fish     | :drought     | :danny | :tender     | 8  | 14
  carried_home   | :drought     | :kit   | :babied     | 2  | 6
  left_gate      | :snow        | :danny | :blamed     | 10 | 16
  nursed_lamb    | :snow        | :josie | :tender     | 7  | 14
  measured_snow  | :snow        | :kit   | :curious    | 4  | 9
  drove          | :seaside     | :ruth  | :dutiful    | 17 | 30
  sang           | :seaside     | :kit   | :funny      | 5  | 12
  left_behind    | :seaside     | :josie | :overlooked | 7  | 15
  built_rocket   | :rocket      | :kit   | :curious    | 8  | 15
  lit_fuse       | :rocket      | :danny | :blamed     | 12 | 19
  commentated    | :rocket      | :josie | :funny      | 10 | 18
  ran_for_help   | :pond        | :josie | :overlooked | 10 | 19
  crossed_ice    | :pond        | :danny | :daring     | 15 | 28
  wrote_letter   | :pond        | :ruth  | :funny      | 16 | 30
  found_comet    | :comet       | :ruth  | :curious    | 12 | 30
  had_blankets   | :comet       | :kit   | :babied     | 8  | 15
  not_woken      | :comet       | :josie | :overlooked | 12 | 21
  gave_speech    | :wedding     | :josie | :funny      | 18 | 35
  fixed_fountain | :wedding     | :kit   | :curious    | 12 | 19
  danced         | :wedding     | :danny | :tender     | 16 | 35
  cooked         | :goose       | :ruth  | :dutiful    | 21 | 40
  walked_out     | :goose       | :danny | :blamed     | 20 | 36
  wore_cosy      | :goose       | :kit   | :funny      | 16 | 29
  signed_forms   | :ward        | :ruth  | :dutiful    | 25 | 45
  shaved_dad     | :ward        | :danny | :tender     | 21 | 45
  not_told       | :ward        | :kit   | :babied     | 16 | 26
  read_notebook  | :ashes       | :danny | :curious    | 21 | 45
  took_boat      | :ashes       | :ruth  | :daring     | 21 | 45
  kept_spoonful  | :ashes       | :josie | :tender     | 21 | 45
}

pub Part is Json

pub fn Anecdote.parts(self) -> List<Part> { Part.all.filter(part => part.anecdote == self) }

// The brief's rule: the person was alive that year, and of an age for the part.
pub spec fn suits(person: Person, part: Part, reading: Reading) -> Bool {
  year = part.anecdote.year
  is_alive = person.born(reading) <= year and year <= (person.died else year)
  is_alive and part.youngest <= year - person.born(reading) <= part.oldest
}

// What the stories themselves ask of someone's age, worked out apart from the table above.
spec fn is_believable(part: Part, age: Int) -> Bool {
  match part {
    :baby => 0 <= age <= 2
    :carried_home => 2 <= age <= 6

    // These are a child's parts, for one who can walk and talk.
    :bowled | :broke_window | :not_picked | :said_word | :saved_fish | :left_gate | :nursed_lamb
      | :measured_snow | :sang | :left_behind | :built_rocket | :had_blankets => 3 <= age < 18

    // These take some strength or some learning.
    :held_baby | :climbed_tower | :lit_fuse | :commentated | :ran_for_help | :found_comet
      | :not_woken | :fixed_fountain => age >= 10
    :crossed_ice | :wrote_letter | :danced | :wore_cosy | :not_told => age >= 15
    :drove => age >= 17

    // And these are for a grown-up.
    :gave_speech | :cooked | :walked_out | :signed_forms | :shaved_dad | :read_notebook | :took_boat
      | :kept_spoonful => age >= 18
  }
}

// No toddler gives the wedding speech, and no child drives to the sea.
pub proof fn ages_are_believable(part: Part, age: Int) {
  require part.youngest <= age <= part.oldest
  claim is_believable(part, age)
}

pub type Misfit = unborn | dead(since: Int) | too_young(age: Int) | too_old(age: Int)

// Says why a person can't have played a part, or none if they can.
pub fn misfit(person: Person, part: Part, reading: Reading) -> Misfit? {
  claim (result is none) == suits(person, part, reading)

  // The reason that the player is given is true.
  spec then = part.anecdote.year
  claim match result {
    some(:unborn) => then < person.born(reading)
    some(:dead(since)) => person.died == some(since) and since < then
    some(:too_young(years)) => years == then - person.born(reading) and 0 <= years < part.youngest
    some(:too_old(years)) => years == then - person.born(reading) and years > part.oldest
    none => true
  }

  year = part.anecdote.year
  age = person.age_in(year, reading)
  if age < 0 { return :unborn }
  if person.died is some(died) and died < year { return :dead(died) }
  if age < part.youngest { return :too_young(age) }
  if age > part.oldest { return :too_old(age) }
  none
}
