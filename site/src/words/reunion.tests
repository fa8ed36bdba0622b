import ../rules/character { character_of, family }
import ../rules/parts { misfit }
import ../rules/people { Reading }
import ../rules/plays { play_at_random, play_to }

test "a guest does what their own parts lead them to, and nothing else" (seed: u32) {
  for guest in family(play_at_random(seed, :reunion).cast) {
    text = conduct(guest)
    expect text.starts_with(entrance(guest.person)) and not text.contains("[")
    for part in Part.all {
      is_theirs = part == guest.defining or guest.undertone == some(part)
      expect text.contains(fit(scene(part), guest.person)) == is_theirs
    }

    is_faint = not guest.person.is_stranger and guest.parts.size < 4
    expect text.contains("You could see the lanterns through") == is_faint
  }
}

test "no scene leaves a blank, whoever plays it" {
  for part in Part.all {
    expect Person.all.all(person => not fit(scene(part), person).contains("["))
  }
}

test "Otto doesn't both cycle to the reunion and park a car there" {
  otto = character_of(play_to(:cuckoos).cast, :otto) else panic("Otto is welcomed")
  expect conduct(otto).contains("had parked") and not conduct(otto).contains("cycled")
}

// These words settle how a guest travelled, and when they came. Each scene was written for its own
// sibling, so only a stranger can be at odds with it.
const ways = ["cycled", "the van", "train", "parked", "way of getting home"]
const hours = ["at five", "at six", "at seven", "since five"]

test "a stranger's entrance and any two scenes of theirs never settle one thing in two ways" {
  reading = each(Reading.as_1963, :as_1968)
  for person in Person.all.filter(it => it.is_stranger) {
    parts = Part.all.filter(part => misfit(person, part, reading) is none)
    for first in parts {
      for second in parts {
        text = "{entrance(person)} {scene(first)} {scene(second)}"
        expect ways.count(way => text.contains(way)) <= 1
        expect hours.count(hour => text.contains(hour)) <= 1
      }
    }
  }
}

// These words say where someone sits, or whether they do, or that there are several empty chairs.
const placings = [
  "of the table", "the middle", "next to", "beside", "between", "opposite", "sat by", "sat at",
  "sat with", "to sit", "seat", "of the picture", "empty places", "empty chairs",
]

// The picture has every guest at the table, in order of age, whatever parts they hold.
test "the last chapter leaves the seating to its picture" {
  passages = Person.all.map(person => "{entrance(person)}")
    + Part.all.map(part => "{scene(part)}")
    + Ending.all.map(ending => "{last_words(ending)}")
  expect passages.filter(text => placings.any(words => text.contains(words))) == []
}
