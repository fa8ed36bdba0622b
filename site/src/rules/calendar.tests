import ./parts { Part, misfit }
import ./people { Reading }

test "the strangers ask for 3 to 8 parts" {
  expect Day.all.map(day => day.asks) == [3, 4, 5, 6, 7, 8]
}

test "every stranger suits enough anecdotes to be welcomed" (day: Day, reading: Reading) {
  suited = Part.all.filter(part => misfit(day.stranger, part, reading) is none)
  expect Set.of(suited.map(part => part.anecdote)).size > day.asks
}
