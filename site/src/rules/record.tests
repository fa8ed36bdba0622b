import ./ending { Ending }
import ../model { possible_calls }
import ./plays { felix_three, play_at_random, play_giving, play_to }
import ./week { Move }

test "a week reads back as it was, after any moves" (days: List<(List<Part>, List<Move>)>) {
  var week = Week()
  for (gifts, moves) in days {
    week.sleep()
    for part in gifts { week.give(part) }
    for move in moves { week.play(move) }
    expect record_of(week).replay() == week
  }
}

test "the prologue and each ending read back" (ending: Ending) {
  week = play_to(ending)
  expect json.decode<Record>(json.encode(record_of(week))).replay() == week
  expect record_of(Week()).replay() == Week()
}

fn to(stranger: Person, parts: [Part]) -> List<Gift> {
  parts.map(part => Gift { part, to: stranger })
}

test "an offer that was edited by hand loses what the rules forbid" {
  gifts = to(:felix, [:drove, :cooked, :lit_fuse])

  // Felix has the first, she wasn't born for the second, and the last is in the same story as sang.
  offer = to(:nell, [:cooked, :bowled, :baby, :baby, :sang, :left_behind]) + to(:gus, [:danced])
  var week = Record { hour: :evening(:tuesday), gifts, offer }.replay()
  expect week.turned_away() == [Person.nell]
  week.reconsider()
  expect week.cast.parts_of(:nell) == [Part.baby, :sang] and week.cast.share(:gus) == 0
  expect week.cast.parts_of(:felix) == [Part.drove, :lit_fuse, :cooked]
}

test "an offer counts only on the night of a refusal" (seed: u32, hour: Hour, offer: List<Gift>) {
  week = play_at_random(seed, hour)
  edited = Record { ..record_of(week), offer: offer + gifts_in(play_to(:cuckoos).cast) }.replay()
  expect edited.cast == week.cast
  if week.refused_offer is none { expect edited == week }
}

test "gifts that are too few for a welcome aren't taken for an offer" {
  var week = Record { hour: :evening(:monday), gifts: to(:felix, [:drove]) }.replay()
  week.reconsider()
  expect week.cast == Cast()
}

test "a week with a call each night reads back as it was" (seed: u32, hour: Hour) {
  week = play_at_random(seed, hour, calls: true, reading: each(Reading.as_1963, :as_1968))
  expect json.decode<Record>(json.encode(record_of(week))).replay() == week
}

test "a call may take a part from the refused offer, and both read back" {
  var week = play_giving([felix_three, [:took_boat]], :morning(:tuesday))
  morning = copy week
  week.turn_away()
  week.ring(Call { part: :drove, exchange: :took_boat })
  var read = record_of(week).replay()
  expect read == week and read.cast.holder(:took_boat) == :felix
  read.reconsider()
  expect read == morning
}

test "a call that's edited in is made whole or not at all" (seed: u32, hour: Hour, part: Part) {
  week = play_at_random(seed, hour)
  for call in [Call { part }] + Part.all.map(exchange => Call { part, exchange }) {
    edited = Record { ..record_of(week), call }.replay()
    if possible_calls(week, part).has(call) {
      expect edited.made_call?.call == some(call) and edited.before_call() == week.cast
    } else {
      expect edited == week
    }
  }
}

test "a year that's edited by hand drops the gifts that no longer suit Felix" {
  gifts = to(:felix, [:drove, :sang, :cooked])
  week = Record { hour: :morning(:monday), reading: :as_1968, gifts }.replay()
  expect week.cast.parts_of(:felix) == [Part.sang, :cooked]
  expect Record { reading: :as_1968 }.replay() == Week()
}
