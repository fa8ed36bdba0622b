import ./ending { Ending }
import ./plays { play_to }
import ./week { Move }

test "a week reads back as it was, after any moves" (days: List<(List<Part>, List<Move>)>) {
  var week = Week()
  for (gifts, moves) in days {
    week.sleep()
    for part in gifts { week.give(part) }
    for move in moves { week.play(move) }
    expect record_of(week).replay() == week
  }
}

test "the prologue and each ending read back" (ending: Ending) {
  week = play_to(ending)
  expect json.decode<Record>(json.encode(record_of(week))).replay() == week
  expect record_of(Week()).replay() == Week()
}
