import ../rules/character { character_of, family }
import ../rules/parts { misfit }
import ../rules/people { Reading }
import ../rules/plays { play_at_random, play_to }

test "a guest does what their own parts lead them to, and nothing else" (seed: u32) {
  for guest in family(play_at_random(seed, :reunion).cast) {
    text = conduct(guest)
    expect text.starts_with(entrance(guest.person)) and not text.contains("[")
    for part in Part.all {
      is_theirs = part == guest.defining or guest.undertone == some(part)
      expect text.contains(fit(scene(part), guest.person)) == is_theirs
    }

    is_faint = not guest.person.is_stranger and guest.parts.size < 4
    expect text.contains("You could see the lanterns through") == is_faint
  }
}

test "no scene leaves a blank, whoever plays it" {
  for part in Part.all {
    expect Person.all.all(person => not fit(scene(part), person).contains("["))
  }
}

test "Otto doesn't both cycle to the reunion and park a car there" {
  otto = character_of(play_to(:cuckoos).cast, :otto) else panic("Otto is welcomed")
  expect conduct(otto).contains("had parked") and not conduct(otto).contains("cycled")
}

// These words settle how a guest travelled, and when they came. Each scene was written for its own
// sibling, so only a stranger can be at odds with it.
const ways = ["cycled", "the van", "train", "parked", "way of getting home"]
const hours = ["at five", "at six", "at seven", "since five"]

test "no stranger's entrance settles what a scene of theirs may say otherwise" {
  reading = each(Reading.as_1963, :as_1968)
  for part in Part.all {
    for person in Person.all.filter(it => it.is_stranger and misfit(it, part, reading) is none) {
      text = "{entrance(person)} {scene(part)}"
      expect ways.count(way => text.contains(way)) <= 1
      expect hours.count(hour => text.contains(hour)) <= 1
    }
  }
}
