import ../model { held_by, with_all_offered }
import ./plays { play_at_random }

test "the room that's foretold is the most parts that can be given" (seed: u32, today: Day) {
  var week = play_at_random(seed, :evening(today))
  foretold = forecast(week).map(it => (it.day, it.room))
  week.sleep()
  expect foretold
    == week.asking().map(day => (day, held_by(with_all_offered(week), day.stranger).size))
}
