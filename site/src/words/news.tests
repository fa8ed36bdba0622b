import ../model { held_by, manner_of }
import ../rules/plays { play_at_random }
import ../rules/week { Day }

test "the news compares each sibling with how they were that morning" (seed: u32, day: Day) {
  week = play_at_random(seed, :morning(day))
  var dawn = copy week
  dawn.turn_away()

  var expected = List<Text>()
  for sibling in siblings {
    left = held_by(week, sibling).size
    if left == held_by(dawn, sibling).size { continue }
    manner = manner_of(week, sibling)
    verb = if manner == manner_of(dawn, sibling) { "is still" } else { "becomes" }
    change = "{verb} {epithet(manner)}, with {left.with_noun("part", "parts")} left"
    expected.push("{sibling.called} {if left == 0 { "vanishes" } else { change }}")
  }

  if not held_by(week, day.stranger).is_empty() {
    expected.push("{day.stranger.called} becomes {epithet(manner_of(week, day.stranger))}")
  }

  expect news(week.cast, day.stranger).map(it => "{it.person.called} {it.text}") == expected
}
