import ./people { siblings }

test "a dozen anecdotes in order, with three parts each" {
  expect Anecdote.all.size == 12
  expect Anecdote.all.all(anecdote => anecdote.parts().size == 3)
  years = Part.all.map(part => part.anecdote.year)
  expect years == years.sorted()
}

test "each sibling really played nine parts, of which four were burdens" {
  for sibling in siblings {
    played = Part.all.filter(part => part.sibling == sibling)
    expect played.size == 9
    expect played.count(part => part.streak.is_burden) == 4
    expect played.all(part => misfit(sibling, part) is none)
  }
}

test "a misfit says what's wrong" {
  expect misfit(:nell, :broke_window) == some(:unborn)
  expect misfit(:iris, :cooked) == some(:dead(1989))
  expect misfit(:vera, :drove) == some(:too_young(15))
  expect misfit(:felix, :baby) == some(:too_old(10))
}

test "both ends of a range of ages are allowed" {
  expect misfit(:felix, :drove) is none
  expect misfit(:nell, :baby) is none
  expect misfit(:otto, :baby) is none
}

test "there's a stranger for every part" (part: Part) {
  expect Person.all.any(person => person.is_stranger and misfit(person, part) is none)
}
