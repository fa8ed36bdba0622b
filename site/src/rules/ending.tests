import ./calendar { Day }
import ./plays { play_to }

test "every ending can be reached" (ending: Ending) {
  week = play_to(ending)
  expect week.hour == :reunion
  expect ending_of(week.cast) == ending
}

test "only siblings with no parts have vanished" {
  expect vanished(play_to(:room_for_all).cast).is_empty()
  expect vanished(play_to(:spare_chair).cast) == [Person.ruth]
  expect vanished(play_to(:cuckoos).cast) == siblings
}

test "all six strangers together leave too few parts for four siblings" {
  expect 36 - Day.all.sum(day => day.asks) < siblings.size
}

test "one, two or three lost siblings leave a spare chair, even if the rest have one part each" {
  var cast = play_to(:cuckoos).cast
  for sibling in siblings {
    cast.restore(Cast().parts_of(sibling)[0])
    expect ending_of(cast) == if sibling == :kit { Ending.much_the_same } else { :spare_chair }
  }
}
