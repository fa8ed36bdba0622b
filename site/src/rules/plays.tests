// Ways through the week, one of them to each ending, for the tests of the rules and of the page.
import json
import random
import ./calendar { Day, Hour }
import ./ending { Ending }
import ./parts { Part }
import ./people { Person, Reading }
import ./record { record_of }
import ./week { Week }

// Every hour of the week, in order.
pub const hours: List<Hour> =
  [Hour.prologue] + Day.all.flat_map(day => [Hour.morning(day), :evening(day)]) + [Hour.reunion]

// Felix's usual parts are just as many as he asks for. With a fourth, he has one to spare.
pub const felix_three: List<Part> = [:broke_window, :drove, :cooked]
pub const felix_four: List<Part> = [:broke_window, :drove, :lit_fuse, :cooked]

// The parts to give on a day. With none, that day's stranger is turned away.
pub table gifts(ending: Ending, day: Day) -> List<Part> {
  :much_the_same | :monday    => [:broke_window, :left_gate, :drove]
  :scapegoat     | :monday    => [:not_picked, :held_baby, :left_gate, :drove, :lit_fuse, :crossed_ice]
  :scapegoat     | :tuesday   => [:carried_home, :left_behind, :ran_for_help, :not_woken, :not_told]
  :spare_chair   | :wednesday => [
    :bowled, :held_baby, :climbed_tower, :drove, :wrote_letter, :found_comet, :cooked,
    :signed_forms, :took_boat,
  ]
  :room_for_all  | :monday    => [
    :not_picked, :held_baby, :left_gate, :commentated, :wrote_letter, :gave_speech, :walked_out,
    :signed_forms,
  ]
  :room_for_all  | :tuesday   => [
    :baby, :carried_home, :measured_snow, :built_rocket, :ran_for_help, :not_woken,
    :fixed_fountain, :not_told, :read_notebook,
  ]
  :cuckoos       | :monday    => [:bowled, :lit_fuse, :kept_spoonful]
  :cuckoos       | :tuesday   => [:measured_snow, :wore_cosy, :not_told, :took_boat]
  :cuckoos       | :wednesday => [
    :held_baby, :climbed_tower, :drove, :crossed_ice, :found_comet, :gave_speech, :signed_forms,
  ]
  :cuckoos       | :thursday  => [
    :broke_window, :said_word, :left_gate, :left_behind, :built_rocket, :wrote_letter, :danced,
  ]
  :cuckoos       | :friday    => [
    :baby, :carried_home, :sang, :ran_for_help, :had_blankets, :fixed_fountain, :walked_out,
  ]
  :cuckoos       | :saturday  => [
    :not_picked, :saved_fish, :nursed_lamb, :commentated, :not_woken, :cooked, :shaved_dad,
    :read_notebook,
  ]
  _              | _          => []
}

// Plays to an hour, and lets `take_turn` make its moves at each hour that it comes to. A stranger
// who then has enough parts is welcomed, and any other is turned away.
fn play_until(until: Hour, take_turn: fn(edit Week)) -> Week {
  var week = Week()
  for hour in hours[1..] {
    if week.hour == until { break }
    if week.asking() is none {
      week.sleep()
    } else if week.can_welcome() {
      week.welcome()
    } else {
      week.turn_away()
    }

    expect week.hour == hour
    take_turn(edit week)
  }

  week
}

// Each morning's stranger gets the next list of parts, and is turned away if it's empty or there
// isn't one. Only a stranger who is still waiting for an answer may have too few.
pub fn play_giving(given: [List<Part>], until: Hour) -> Week {
  play_until(until, (edit week) => {
    day = week.asking() else return
    parts = given.get(Int(day)) else return
    for part in parts { week.give(part) }
    expect week.cast.share(day.stranger) == parts.size
    expect week.can_welcome() or parts.is_empty() or week.hour == until
  })
}

// Felix is trying these parts on.
pub fn monday_with(parts: List<Part>) -> Week { play_giving([parts], :morning(:monday)) }

// The first night on which a call can be made, to Felix with his usual parts.
pub fn tuesday_night() -> Week { play_giving([felix_three], :evening(:tuesday)) }

pub fn play_to(ending: Ending, until: Hour = :reunion) -> Week {
  play_giving(Day.all.map(day => gifts(ending, day)), until)
}

table crowding_gifts(day: Day) -> List<Part> {
  :monday    => [:saved_fish, :found_comet, :gave_speech]
  :tuesday   => [:baby, :carried_home, :left_behind, :not_woken]
  :wednesday => [:bowled, :held_baby, :climbed_tower, :drove, :danced]
  else       => []
}

// Plays to a Thursday morning where these days' strangers were welcomed. All three of them leave
// too little room for Iris.
pub fn play_crowded(welcomed: [Day] = [:monday, :tuesday, :wednesday]) -> Week {
  given = Day.all.map(day => if welcomed.has(day) { crowding_gifts(day) } else { [] })
  play_giving(given, :morning(:thursday))
}

// Gives today's stranger some of these parts, in order, until they have `wanted` in all.
fn give_up_to(edit week: Week, day: Day, parts: [Part], wanted: Int) {
  for part in parts {
    if week.cast.share(day.stranger) < wanted { week.give(part) }
  }
}

// Plays to a reunion where a sibling has exactly `left` parts.
pub fn play_leaving(sibling: Person, left: Int) -> Week {
  reunion = play_until(:reunion, (edit week) => {
    day = week.asking() else return
    spare = week.cast.share(sibling) - left
    give_up_to(edit week, day, week.cast.parts_of(sibling), spare)
    if week.cast.share(day.stranger) > 0 {
      give_up_to(edit week, day, Part.all.filter(part => part.sibling != sibling), day.asks)
    }
  })

  expect reunion.cast.share(sibling) == left
  reunion
}

// Plays to a reunion where only this day's stranger was welcomed, with just what they asked for.
pub fn play_welcoming(day: Day) -> Week {
  reunion = play_until(:reunion, (edit week) => {
    if week.hour == :morning(day) { give_up_to(edit week, day, Part.all, day.asks) }
  })

  expect reunion.cast.share(day.stranger) == day.asks
  reunion
}

// Plays until an hour, giving each stranger up to a dozen parts at random. If `calls` is true, each
// night also has a random call, where one can be made.
pub fn play_at_random(
  seed: u32,
  until: Hour,
  calls: Bool = false,
  reading: Reading = :as_1963,
) -> Week {
  var dice = random.new(seed), parts: List<Part> = Part.all
  play_until(until, (edit week) => {
    if week.asking() is some(day) {
      if day == :monday { week.read_year(reading) }
      dice.shuffle(edit parts)
      give_up_to(edit week, day, parts, dice.below(13))
    } else if calls {
      possible = Part.all.flat_map(part => week.calls_for(part))
      if not possible.is_empty() { week.ring(possible[dice.below(possible.size)]) }
    }
  })
}

// Folds some more text into a running sum.
pub fn checksum(so_far: Int, text: Str) -> Int {
  var sum = so_far
  for byte in text.bytes { sum = (sum * 31 + Int(byte)) % 1_000_003 }
  sum
}

// Some tests choose a seed for the week that it gives.
test "each seed gives the week that it always has, at every hour" {
  var sum = 0
  for seed in 0..40 {
    (calls, reading) = (seed % 2 == 0, Reading.all[seed / 2 % 2])
    for hour in hours {
      week = play_at_random(u32(seed), hour, calls: calls, reading: reading)
      sum = checksum(sum, json.encode(record_of(week)))
    }
  }

  expect sum == 386891
}
