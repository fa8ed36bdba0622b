import ./people { siblings }

test "at first the real siblings hold everything" {
  cast = Cast()
  expect cast.remaining() == siblings
  expect siblings.all(sibling => cast.presence(sibling) == 100)
  expect cast.presence(:felix) == 0
}

test "a part moves to a stranger, and back" {
  var cast = Cast()
  expect cast.give(:drove, :felix)
  expect cast.parts_of(:felix) == [Part.drove]
  expect cast.share(:ruth) == 8 and cast.presence(:ruth) == 91
  expect cast.without(:felix) == Cast()
  cast.restore(:drove)
  expect cast == Cast()
}

test "each obstacle is named" {
  var cast = Cast()
  expect cast.give(:broke_window, :felix)
  expect cast.obstacle(:drove, :danny) == some(:not_a_stranger)
  expect cast.obstacle(:broke_window, :vera) == some(:kept_by(:felix))
  expect cast.obstacle(:baby, :felix) == some(:unsuited(:too_old(10)))
  expect cast.obstacle(:bowled, :felix) == some(:already_in(:broke_window))
}

test "a sibling fades a part at a time, and vanishes only with the last" {
  var cast = Cast(), presences = List<Int>()
  for part in Cast().parts_of(:ruth) {
    expect cast.remaining().has(:ruth)
    expect cast.give(part, :gus)
    presences.push(cast.presence(:ruth))
  }

  expect presences == [91, 82, 73, 64, 55, 46, 37, 28, 0]
  expect cast.remaining() == [Person.danny, :josie, :kit, :gus]
}

test "no part is lost or counted twice" (gifts: List<(Part, Person)>) {
  var cast = Cast()
  for (part, person) in gifts { _ = cast.give(part, person) }
  expect cast.remaining().sum(person => cast.share(person)) == 36
}

test "another reading takes from Felix just the parts that no longer suit him" {
  var cast = Cast()
  expect cast.give(:drove, :felix) and cast.give(:cooked, :felix) and cast.give(:bowled, :gus)
  cast.read_year(:as_1968)
  expect cast.parts_of(:felix) == [Part.cooked] and cast.holder(:drove) == :ruth
  expect cast.obstacle(:drove, :felix) == some(:unsuited(:too_young(12)))
  expect cast.give(:sang, :felix)
  cast.read_year(:as_1963)
  expect cast.parts_of(:felix) == [Part.cooked] and cast.holder(:sang) == :kit
  expect cast.parts_of(:gus) == [Part.bowled]
}
