import ../model { held_by, manner_of }
import ../rules/calendar { Day }
import ../rules/plays { play_at_random }

test "the news compares each sibling with how they were that morning" (seed: u32, day: Day) {
  week = play_at_random(seed, :morning(day))
  var dawn = copy week
  dawn.turn_away()

  var expected = List<Text>()
  for sibling in siblings {
    left = held_by(week, sibling).size
    if left == held_by(dawn, sibling).size { continue }
    manner = manner_of(week, sibling)
    verb = if manner == manner_of(dawn, sibling) { "is still" } else { "becomes" }
    change = "{verb} {epithet(manner)}, with {left.with_noun("part", "parts")} left"
    expected.push("{sibling.called} {if left == 0 { "vanishes" } else { change }}")
  }

  if not held_by(week, day.stranger).is_empty() {
    expected.push("{day.stranger.called} becomes {epithet(manner_of(week, day.stranger))}")
  }

  expect news(week.cast, day.stranger).map(it => "{it.person.called} {it.text}") == expected
}

test "a call's news compares just before it with just after" (seed: u32, day: Day) {
  after = play_at_random(seed, :evening(day), calls: true)
  made = after.made_call else return
  var before = copy after
  before.take_back_call()

  // The siblings are listed eldest first, and before any stranger.
  var expected = List<Text>()
  for person in Person.all {
    (had, has) = (held_by(before, person), held_by(after, person))
    if had == has { continue }
    manner = manner_of(after, person)
    kept = if manner == manner_of(before, person) { "is still" } else { "becomes" }
    verb = if had.is_empty() { "comes back as" } else { kept }
    rest = "{verb} {epithet(manner)}, with {has.size.with_noun("part", "parts")}"
    expected.push("{person.called} {if has.is_empty() { "vanishes" } else { rest }}")
  }

  expect call_news(made.call, made.before, after.cast).map(it => "{it.person.called} {it.text}")
    == expected
}
