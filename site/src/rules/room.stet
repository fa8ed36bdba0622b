// Whether the album still has room for a stranger, who can have one part in each story.
import ./calendar { Day }
import ./cast { Cast, changes_only }
import ./parts { Anecdote, Part, suits }
import ./people { Person }
import ./week { Move, Week, after_move }

// The stranger is trying on this part, or could be given it.
fn is_held_or_open(cast: Cast, part: Part, stranger: Person) -> Bool {
  cast.holder(part) == stranger or cast.obstacle(part, stranger) is none
}

fn has_room(cast: Cast, anecdote: Anecdote, stranger: Person) -> Bool {
  claim result == any part: Part {
    part.anecdote == anecdote and is_held_or_open(cast, part, stranger)
  }

  Part.all.any(part => part.anecdote == anecdote and is_held_or_open(cast, part, stranger))
}

fn room_for(cast: Cast, stranger: Person) -> Int {
  Anecdote.all.count(anecdote => has_room(cast, anecdote, stranger))
}

// How many stories have room for the morning's stranger, if that's too few to welcome them.
pub fn scant_room(week: Week) -> Int? {
  day = try week.asking()
  room = room_for(week.cast, day.stranger)
  if room < day.asks { room } else { none }
}

// Tomorrow, and how many stories have room for its stranger.
pub data Forecast { day: Day, room: Int }

pub fn forecast(week: Week) -> Forecast? {
  claim (result is not none) == (week.hour is :evening(today) and today != :saturday)

  :evening(today) = week.hour else return none
  day = try Day.all.get(Int(today) + 1)
  Forecast { day, room: room_for(week.cast, day.stranger) }
}

// The room that's foretold at bedtime is the most parts that the morning's stranger can be given.
pub proof fn forecast_comes_true(night: Week, foretold: Forecast) {
  spec morning = after_move(night, :sleep)

  require forecast(night) == some(foretold)

  claim morning.hour == :morning(foretold.day)
  claim after_offering_all(morning, foretold.day).cast.share(foretold.day.stranger) == foretold.room
  claim scant_room(morning)
    == if foretold.room < foretold.day.asks { some(foretold.room) } else { none }

  filled = after_offering_all(morning, foretold.day)
  share_fits_room(filled.cast, foretold.day.stranger)
  room_stays(morning.cast, filled.cast, foretold.day.stranger)
}

// If the room is too little, no choice of parts is enough, and no move that morning changes that.
pub proof fn scant_room_is_final(week: Week, day: Day, move: Move) {
  spec next = after_move(week, move)

  require week.hour == :morning(day)

  claim if scant_room(week) is some(room) {
    week.cast.share(day.stranger) <= room and not week.can_welcome()
  }

  claim if next.hour == week.hour { scant_room(next) == scant_room(week) }

  share_fits_room(week.cast, day.stranger)
  if next.cast.reading != week.cast.reading {
    // Another year may change Felix's room, but it's enough both before and after.
    felix_always_has_room(week)
    felix_always_has_room(next)
  } else if next.hour == week.hour {
    room_stays(week.cast, next.cast, day.stranger)
  }
}

// Neither reading of his year leaves Felix with too little room.
pub proof fn felix_always_has_room(week: Week) {
  require week.hour == :morning(:monday)
  claim scant_room(week) is none

  // No other stranger has come yet, and the last three stories each have a part for either Felix.
  prove every part: Part {
    week.cast.holder(part) == :felix or not week.cast.holder(part).is_stranger
  }

  prove every part in [Part.cooked, :signed_forms, :took_boat] {
    has_room(week.cast, part.anecdote, :felix)
  } by {
    part_makes_room(week.cast, part, :felix)
  }
}

proof fn part_makes_room(cast: Cast, part: Part, stranger: Person) {
  require stranger.is_stranger and suits(stranger, part, cast.reading)
  require cast.holder(part) == stranger or not cast.holder(part).is_stranger
  claim has_room(cast, part.anecdote, stranger)

  if cast.obstacle(part, stranger) is some(:already_in(other)) {
    prove is_held_or_open(cast, other, stranger)
  }
}

// And otherwise some choice is enough: offering every part fills each story that has room.
pub proof fn room_can_be_filled(week: Week, day: Day) {
  spec filled = after_offering_all(week, day)

  require week.hour == :morning(day)

  claim filled.can_welcome() == (scant_room(week) is none)
  claim if scant_room(week) is some(room) { filled.cast.share(day.stranger) == room }

  share_fits_room(filled.cast, day.stranger)
  room_stays(week.cast, filled.cast, day.stranger)
}

// This is only for claims, which can't call a method that edits.
fn after_offering_all(week: Week, day: Day) -> Week {
  proved require week.hour == :morning(day)
  claim result.hour == week.hour and changes_only(week.cast, result.cast, day.stranger)
  claim result.cast.reading == week.cast.reading
  claim every part: Part { result.cast.obstacle(part, day.stranger) is not none }

  var filled = copy week
  for at, part in Part.all {
    invariant filled.hour == week.hour and changes_only(week.cast, filled.cast, day.stranger)
    invariant every other: Part {
      if Int(other) < at { filled.cast.obstacle(other, day.stranger) is not none }
    }

    filled.give(part)
  }

  filled
}

// A story's room doesn't depend on what the stranger is trying on.
proof fn room_stays(before: Cast, after: Cast, stranger: Person) {
  require stranger.is_stranger and changes_only(before, after, stranger)
  require before.reading == after.reading
  claim room_for(before, stranger) == room_for(after, stranger)

  prove every part: Part {
    (if is_held_or_open(before, part, stranger) { has_room(after, part.anecdote, stranger) })
      and if is_held_or_open(after, part, stranger) { has_room(before, part.anecdote, stranger) }
  } by {
    // The argument is the same in both directions.
    story_keeps_room(before, after, part, stranger)
    story_keeps_room(after, before, part, stranger)
  }

  count_same(
    Anecdote.all,
    anecdote => has_room(before, anecdote, stranger),
    anecdote => has_room(after, anecdote, stranger),
  )
}

// The part is still held or open, unless the stranger now has another in its story.
proof fn story_keeps_room(before: Cast, after: Cast, part: Part, stranger: Person) {
  require stranger.is_stranger and changes_only(before, after, stranger)
  require before.reading == after.reading
  claim if is_held_or_open(before, part, stranger) { has_room(after, part.anecdote, stranger) }

  if is_held_or_open(before, part, stranger) {
    if after.obstacle(part, stranger) is some(:already_in(other)) {
      prove is_held_or_open(after, other, stranger)
    }
  }
}

// The stranger has one of the album's first `parts` parts in this story.
spec fn is_in(cast: Cast, anecdote: Anecdote, stranger: Person, parts: Int) -> Bool {
  any part: Part {
    Int(part) < parts and part.anecdote == anecdote and cast.holder(part) == stranger
  }
}

// A stranger has no more parts than stories with room, and just as many once nothing can be given.
proof fn share_fits_room(cast: Cast, stranger: Person) {
  claim cast.share(stranger) <= room_for(cast, stranger)
  claim if every part: Part { cast.obstacle(part, stranger) is not none } {
    cast.share(stranger) == room_for(cast, stranger)
  }

  one_part_a_story(cast, stranger, Part.all.size)
  count_at_most(
    Anecdote.all,
    anecdote => is_in(cast, anecdote, stranger, Part.all.size),
    anecdote => has_room(cast, anecdote, stranger),
  )

  if every part: Part { cast.obstacle(part, stranger) is not none } {
    count_same(
      Anecdote.all,
      anecdote => is_in(cast, anecdote, stranger, Part.all.size),
      anecdote => has_room(cast, anecdote, stranger),
    )
  }
}

proof fn count_at_most(
  anecdotes: [Anecdote],
  fewer: fn(Anecdote) -> Bool,
  more: fn(Anecdote) -> Bool,
) {
  require every anecdote in anecdotes {
    if fewer(anecdote) { more(anecdote) }
  }

  claim anecdotes.count(fewer) <= anecdotes.count(more)

  if anecdotes.size > 0 { count_at_most(anecdotes[1..], fewer, more) }
}

// Nobody has two parts in a story, so counting their parts is counting their stories.
proof fn one_part_a_story(cast: Cast, stranger: Person, parts: Int) {
  require 0 <= parts <= Part.all.size
  claim Part.all[..parts].count(part => cast.holder(part) == stranger)
    == Anecdote.all.count(anecdote => is_in(cast, anecdote, stranger, parts))

  if parts > 0 {
    last = Part.all[parts - 1]
    one_part_a_story(cast, stranger, parts - 1)
    prove Part.all[..parts] == Part.all[..parts - 1] + [last]
    count_join(Part.all[..parts - 1], [last], part => cast.holder(part) == stranger)
    prove Int(is_in(cast, last.anecdote, stranger, parts))
      == Int(is_in(cast, last.anecdote, stranger, parts - 1)) + Int(cast.holder(last) == stranger)
    count_differs_at(
      Anecdote.all,
      Int(last.anecdote),
      anecdote => is_in(cast, anecdote, stranger, parts),
      anecdote => is_in(cast, anecdote, stranger, parts - 1),
    )
  }
}
