// A person's character, which comes from the parts they hold and from nothing else.
import ./cast { Cast }
import ./parts { Part, Streak }
import ./people { Person }

pub data Character {
  key person: Person,
  parts: List<Part>,
  // The earliest part that they hold of their strongest streak.
  defining: Part,
  // The same for their second strongest streak, if they have more than one.
  undertone: Part?,
}

pub fn Character.manner(self) -> Streak { @defining.streak }

pub fn strength(parts: [Part], streak: Streak) -> Int { parts.count(part => part.streak == streak) }

// No streak is stronger than `lead`, and it comes first among any that equal it.
spec fn leads(lead: Streak, parts: [Part]) -> Bool {
  most = parts.count(part => part.streak == lead)
  every streak: Streak {
    count = parts.count(part => part.streak == streak)
    count < most or (count == most and Int(lead) <= Int(streak))
  }
}

// Some burden is at least as strong in them as any other streak.
pub spec fn is_burdened(cast: Cast, person: Person) -> Bool {
  parts = cast.parts_of(person)
  not parts.is_empty() and any streak: Streak { streak.is_burden and leads(streak, parts) }
}

fn strongest(parts: [Part]) -> Streak {
  claim leads(result, parts)

  // Nobody is called unburdened while a burden is as strong as anything else in them.
  claim every streak: Streak {
    if streak.is_burden and not result.is_burden {
      strength(parts, streak) < strength(parts, result)
    }
  }

  var lead = Streak.dutiful
  for streak in Streak.all {
    if strength(parts, streak) > strength(parts, lead) { lead = streak }
  }

  lead
}

fn defining_part(parts: [Part]) -> Part? {
  claim (result is none) == parts.is_empty()
  claim if result is some(part) { parts.has(part) and leads(part.streak, parts) }

  lead = strongest(parts)
  parts.first_where(part => part.streak == lead)
}

// Someone with no parts has no character.
pub fn character_of(cast: Cast, person: Person) -> Character? {
  claim (result is none) == (every part: Part { cast.holder(part) != person })
  claim if result is some(character) { is_true_to(cast, character) and character.person == person }
  claim if result is some(character) { has_true_undertone(character) }
  claim if result is some(character) { character.manner().is_burden == is_burdened(cast, person) }

  parts = cast.parts_of(person)
  defining = try defining_part(parts)
  undertone = defining_part(parts.filter(part => part.streak != defining.streak))
  Character { person, parts, defining, undertone }
}

// Their undertone leads among the parts that their manner leaves, if it leaves any.
spec fn has_true_undertone(character: Character) -> Bool {
  rest = character.parts.filter(part => part.streak != character.defining.streak)
  if character.undertone is some(part) {
    rest.has(part) and leads(part.streak, rest)
  } else {
    rest.is_empty()
  }
}

// The manner follows from the parts held now, and nobody is described by someone else's part.
spec fn is_true_to(cast: Cast, character: Character) -> Bool {
  character.parts == cast.parts_of(character.person)
    and leads(character.manner(), character.parts)
    and cast.holder(character.defining) == character.person
    and (if character.undertone is some(part) { cast.holder(part) == character.person })
}

// Everyone who remains, which is who comes to the reunion.
pub fn family(cast: Cast) -> List<Character> {
  claim result.map(character => character.person) == cast.remaining()
  claim every character in result { is_true_to(cast, character) }
  claim every character in result { character_of(cast, character.person) == some(character) }
  claim every person: Person {
    if character_of(cast, person) is some(character) { result.has(character) }
  }

  claim every part: Part {
    any character in result { character.person == cast.holder(part) }
  }

  Person.all.filter_map(person => character_of(cast, person))
}
