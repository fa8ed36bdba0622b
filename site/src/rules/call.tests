import ../model { held_by, possible_calls }
import ./calendar { Day, Hour }
import ./people { Reading }
import ./plays { felix_four, felix_three, play_at_random, play_giving, tuesday_night }
import ./week { Week }

fn rung(week: Week, call: Call) -> Week {
  var after = copy week
  after.ring(call)
  after
}

test "a part comes back for nothing only from a stranger with one to spare" {
  after = rung(play_giving([felix_four], :evening(:tuesday)), Call { part: :drove })
  expect after.cast.holder(:drove) == :ruth and after.cast.share(:felix) == 3
  night = tuesday_night()
  expect rung(night, Call { part: :drove }) == night
}

test "an exchange may be in the story that the stranger is leaving" {
  after = rung(tuesday_night(), Call { part: :broke_window, exchange: :bowled })
  expect after.cast.parts_of(:felix) == [Part.bowled, :drove, :cooked]
  expect after.cast.holder(:broke_window) == :danny
}

test "a call that breaks a rule moves nothing" {
  night = play_giving([felix_four, [:baby, :sang, :not_woken, :took_boat]], :evening(:tuesday))
  call = each(
    Call { part: :bowled },                         // Ruth has it.
    Call { part: :baby, exchange: :carried_home },  // Nell only came today.
    Call { part: :drove, exchange: :drove },
    Call { part: :drove, exchange: :cooked },        // He has it already.
    Call { part: :drove, exchange: :took_boat },     // Nell has it.
    Call { part: :drove, exchange: :carried_home },  // He was too old.
    Call { part: :drove, exchange: :walked_out },    // He'd still be the one who cooked.
  )

  expect rung(night, call) == night
}

test "there's one call a night, and going to bed makes it final" {
  var week = rung(tuesday_night(), Call { part: :drove, exchange: :danced })
  second = Call { part: :danced, exchange: :drove }
  expect rung(week, second) == week and not week.can_call()
  week.sleep()
  week.take_back_call()
  expect rung(week, second) == week
  week.turn_away()
  week.take_back_call()
  expect week.cast.parts_of(:felix) == [Part.broke_window, :danced, :cooked]
  expect rung(week, second).cast.parts_of(:felix) == felix_three
}

test "the calls on offer are those that the rules describe" (seed: u32, hour: Hour) {
  week = play_at_random(seed, hour, reading: each(Reading.as_1963, :as_1968))
  for part in Part.all { expect week.calls_for(part) == possible_calls(week, part) }
  expect week.can_call() == Part.all.any(part => not possible_calls(week, part).is_empty())
}

test "any call moves just what was chosen, and can be undone" (seed: u32, day: Day, part: Part) {
  reading = each(Reading.as_1963, :as_1968)
  morning = play_at_random(seed, :morning(day), reading: reading)
  night = play_at_random(seed, :evening(day), reading: reading)
  stranger = night.cast.holder(part)
  for call in possible_calls(night, part) {
    var week = rung(night, call)
    moved = Part.all.filter(it => week.cast.holder(it) != night.cast.holder(it))
    expect moved == Part.all.filter(it => it == part or call.exchange == some(it))
    expect moved.all(it => week.cast.holder(it) == if it == part { it.sibling } else { stranger })
    expect Day.all.any(it => it.stranger == stranger and held_by(week, stranger).size >= it.asks)

    week.take_back_call()
    expect week == night
    week.ring(call)
    week.reconsider()
    expect week == morning
  }
}
