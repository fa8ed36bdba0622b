import ../rules/character { character_of, family }
import ../rules/plays { play_at_random, play_to }

test "a guest does what their own parts lead them to, and nothing else" (seed: u32) {
  for guest in family(play_at_random(seed, :reunion).cast) {
    text = conduct(guest)
    expect text.starts_with(entrance(guest.person)) and not text.contains("[")
    for part in Part.all {
      is_theirs = part == guest.defining or guest.undertone == some(part)
      expect text.contains(fit(scene(part), guest.person)) == is_theirs
    }

    is_faint = not guest.person.is_stranger and guest.parts.size < 4
    expect text.contains("You could see the lanterns through") == is_faint
  }
}

test "no scene leaves a blank, whoever plays it" {
  for part in Part.all {
    expect Person.all.all(person => not fit(scene(part), person).contains("["))
  }
}

test "Otto doesn't both cycle to the reunion and park a car there" {
  otto = character_of(play_to(:cuckoos).cast, :otto) else panic("Otto is welcomed")
  expect conduct(otto).contains("had parked") and not conduct(otto).contains("cycled")
}
