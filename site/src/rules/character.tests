fn manner_of(cast: Cast, person: Person) -> Streak? {
  character_of(cast, person).map(character => character.manner())
}

test "each real sibling begins under a burden, with something lighter beneath it" {
  characters = family(Cast())
  expect characters.map(it => it.person) == [Person.ruth, :danny, :josie, :kit]
  expect characters.map(it => it.manner()) == [Streak.dutiful, :blamed, :overlooked, :babied]
  expect characters.map(it => it.defining) == [Part.held_baby, :broke_window, :not_picked, :baby]
  undertones = characters.filter_map(it => it.undertone)
  expect undertones == [Part.bowled, :saved_fish, :said_word, :measured_snow]
}

test "a burden wins a tie, and lifts only when it's outnumbered" {
  var cast = Cast()
  expect cast.give(:drove, :felix)
  expect manner_of(cast, :ruth) == some(:dutiful)
  expect cast.give(:cooked, :felix)
  expect manner_of(cast, :ruth) == some(:daring)
  expect manner_of(cast, :felix) == some(:dutiful)
}

test "someone with one streak has no undertone, and someone with no parts has no character" {
  var cast = Cast()
  expect character_of(cast, :nell) is none
  expect cast.give(:sang, :nell)
  expect character_of(cast, :nell)
    == some(Character { person: :nell, parts: [:sang], defining: :sang, undertone: none })
}

test "the family is those who remain, once each" (gifts: List<(Part, Person)>) {
  var cast = Cast()
  for (part, person) in gifts { _ = cast.give(part, person) }
  expect family(cast).map(it => it.person) == cast.remaining()
}
