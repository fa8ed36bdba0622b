import json
import random
import ./ending { Ending }
import ./plays { checksum, monday_with, play_at_random, play_to }

test "a stranger can't be welcomed with too few parts, or slept on without an answer" {
  var week = monday_with([:drove, :cooked])
  week.welcome()
  week.sleep()
  expect week.hour == :morning(:monday)
  week.give(:broke_window)
  week.welcome()
  expect week.hour == :evening(:monday) and week.turned_away().is_empty()
}

test "turning a stranger away returns their parts" {
  var week = monday_with([:drove, :cooked, :lit_fuse])
  expect week.turned_away().is_empty()
  week.turn_away()
  expect week.cast == Cast() and week.turned_away() == [Person.felix]
}

test "an answer can be changed that evening, but not the next day" {
  var week = monday_with([:drove, :cooked, :lit_fuse])
  week.welcome()
  week.take_back(:drove)
  expect week.cast.holder(:drove) == :felix
  week.reconsider()
  week.take_back(:drove)
  expect week.cast.holder(:drove) == :ruth
  week.give(:left_gate)
  week.welcome()
  week.sleep()
  week.reconsider()
  week.take_back(:cooked)
  week.turn_away()
  expect week.hour == :evening(:tuesday)
  expect week.cast.parts_of(:felix) == [Part.left_gate, :lit_fuse, :cooked]
}

test "either answer, thought better of, leaves the morning as it was" (seed: u32, day: Day) {
  morning = play_at_random(seed, :morning(day), reading: each(Reading.as_1963, :as_1968))
  var week = copy morning
  for answer in [Move.turn_away, :welcome, :turn_away] {
    week.play(answer)
    week.play(:reconsider)
    expect week == morning
  }
}

test "six answers lead to the reunion" {
  var week = monday_with([])
  for day in Day.all {
    expect week.asking() == some(day)
    week.turn_away()
    week.sleep()
  }

  expect week.hour == :reunion and week.turned_away().size == 6
}

test "nothing changes at the reunion" (ending: Ending, moves: List<Move>) {
  var week = play_to(ending)
  for move in moves + [:reconsider, :turn_away, :sleep] {
    week.play(move)
    expect week == play_to(ending)
  }
}

test "Felix can't be welcomed on the strength of parts that another year took from him" {
  var week = monday_with([:drove, :cooked, :lit_fuse])
  week.read_year(:as_1968)
  week.welcome()
  expect week.hour == :morning(:monday) and week.cast.parts_of(:felix) == [Part.lit_fuse, :cooked]
}

test "the year can be read on Monday morning, and at no other hour" (seed: u32, hour: Hour) {
  before = play_at_random(seed, hour, calls: true, reading: :as_1968)
  var week = copy before
  week.play(:read_year(:as_1963))
  if hour == :morning(:monday) {
    expect week.cast.reading == :as_1963
  } else {
    expect week == before
  }
}

test "once Monday is slept on, no moves change Felix's year" (seed: u32, moves: List<Move>) {
  reading = each(Reading.as_1963, :as_1968)
  var week = play_at_random(seed, :morning(:tuesday), reading: reading)
  for move in moves {
    week.play(move)
    expect week.cast.reading == reading
  }
}

// Plays 300 moves at random, many of them at the wrong hour, and sums up the week after each one.
fn fingerprint(seed: Int) -> Int {
  var week = Week(), dice = random.new(u32(seed)), sum = 0
  for _ in 0..300 {
    part = Part.all[dice.below(36)]
    calls = Part.all.flat_map(it => week.calls_for(it)) + [Call { part }]
    week.play(match dice.below(24) {
      0..=1 => :take_back(part)
      2..=4 => :welcome
      5 => :turn_away
      6 => :reconsider
      7..=8 => :sleep
      9..=11 => :ring(calls[dice.below(calls.size)])
      12 => :take_back_call
      else => :give(part)
    })

    holders = Part.all.map(it => "{week.cast.holder(it).name}").join(" ")
    sum = checksum(sum, "{json.encode(week.hour)} {holders}")
  }

  sum
}

// These were taken from the rules as they stood before Felix's year was smudged.
test "with 1963, every move does what it always did" {
  expect [0, 1, 2, 3, 4, 5, 6, 7].map(seed => fingerprint(seed))
    == [228362, 365000, 201032, 327370, 258909, 68586, 966623, 293808]
}
