import ../rules/character { character_of, family }
import ../rules/plays { play_at_random, play_leaving }

test "a sketch gives the manner and then the undertone, and leaves no blank" (seed: u32) {
  for character in family(play_at_random(seed, :reunion).cast) {
    person = character.person
    text = sketch(character)
    expect text.starts_with(fit(nature(character.manner()), person)) and not text.contains("[")
    for streak in Streak.all {
      is_undertone = character.undertone.map(part => part.streak) == some(streak)
      expect text.contains(fit(undertone(streak), person)) == is_undertone
    }
  }
}

test "a sibling's sketch grows vaguer as their parts go" {
  remarks = ["just the one story", "a moment to think of her name", "used to know her better"]
  shown = [1, 2, 3, 4, 5, 6].map(left => {
    text = character_of(play_leaving(:ruth, left).cast, :ruth).map(it => sketch(it)) else ""
    remarks.find_where(remark => text.contains(remark))
  })

  expect shown == [some(0), some(1), some(1), some(2), some(2), none]
}
