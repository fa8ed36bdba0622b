// Who holds each part, and how much of each person the photograph shows as a result.
import ./parts { Misfit, Part, misfit, suits }
import ./people { Person, Reading }

// There's one holder for each part, so a part can't be shared or left with nobody. The reading
// of Felix's year is kept here too, since it decides which parts he can hold.
pub type Cast { holders: List<Person>, pub readonly reading: Reading = :as_1963 }
  claim @holders.size == Part.all.size
  claim every part: Part { suits(@holders[Int(part)], part, @reading) }

  // Nobody plays two parts in one anecdote.
  claim every part: Part {
    every other: Part {
      if part != other and part.anecdote == other.anecdote {
        @holders[Int(part)] != @holders[Int(other)]
      }
    }
  }

  // Parts pass only to strangers, and never from one real sibling to another.
  claim every part: Part {
    @holders[Int(part)] == part.sibling or @holders[Int(part)].is_stranger
  }

// The stories as they really happened.
pub fn Cast.new() -> Cast {
  claim every part: Part { result.holder(part) == part.sibling }
  claim result.reading == :as_1963

  Cast { holders: Part.all.map(part => part.sibling) }
}

pub fn Cast.holder(self, part: Part) -> Person { @holders[Int(part)] }

// A person's parts, in the album's order.
pub fn Cast.parts_of(self, person: Person) -> List<Part> {
  claim every part: Part { result.has(part) == (@holder(part) == person) }
  claim result.size == @share(person)

  Part.all.filter(part => @holder(part) == person)
}

pub fn Cast.share(self, person: Person) -> Int {
  claim (result > 0) == (any part: Part { @holder(part) == person })

  Part.all.count(part => @holder(part) == person)
}

pub type Obstacle = not_a_stranger | kept_by(Person) | unsuited(Misfit) | already_in(Part)

// Says what stops a person from taking over a part, or none if nothing does.
pub fn Cast.obstacle(self, part: Part, person: Person) -> Obstacle? {
  spec is_in_anecdote = any other: Part {
    other.anecdote == part.anecdote and @holder(other) == person
  }

  spec is_on_offer = person.is_stranger and not @holder(part).is_stranger
  claim (result is none) == (is_on_offer and suits(person, part, @reading) and not is_in_anecdote)

  // The reason that the player is given is true.
  claim match result {
    some(:not_a_stranger) => not person.is_stranger
    some(:kept_by(keeper)) => keeper == @holder(part) and keeper.is_stranger
    some(:unsuited(reason)) => misfit(person, part, @reading) == some(reason)
    some(:already_in(other)) => other.anecdote == part.anecdote and @holder(other) == person
    none => true
  }

  if not person.is_stranger { return :not_a_stranger }
  if @holder(part).is_stranger { return :kept_by(@holder(part)) }
  if misfit(person, part, @reading) is some(reason) { return :unsuited(reason) }
  played =
    Part.all.first_where(other => other.anecdote == part.anecdote and @holder(other) == person)
  played.map(other => Obstacle.already_in(other))
}

// Returns false, and changes nothing, if there's an obstacle.
pub fn Cast.give(edit self, part: Part, stranger: Person) -> Bool {
  claim result == (old @obstacle(part, stranger) is none)
  claim if result { @holder(part) == stranger } else { identical(self, old self) }
  claim every other: Part { other == part or @holder(other) == (old self).holder(other) }
  claim @reading == old @reading

  if @obstacle(part, stranger) is not none { return false }
  @holders[Int(part)] = stranger
  true
}

// Returns a part to the sibling who really played it.
pub fn Cast.restore(edit self, part: Part) {
  claim @holder(part) == part.sibling
  claim every other: Part { other == part or @holder(other) == (old self).holder(other) }
  claim @reading == old @reading

  proof siblings_played_apart()
  @holders[Int(part)] = part.sibling
}

// The cast as it would be if this stranger had never come.
pub fn Cast.without(self, stranger: Person) -> Cast {
  claim every part: Part {
    result.holder(part) == if @holder(part) == stranger { part.sibling } else { @holder(part) }
  }

  claim result.reading == @reading

  var cast = copy self
  for at, part in Part.all {
    invariant every other: Part {
      is_restored = Int(other) < at and @holder(other) == stranger
      cast.holder(other) == if is_restored { other.sibling } else { @holder(other) }
    }

    if @holder(part) == stranger { cast.restore(part) }
  }

  cast
}

// A part that no longer suits Felix goes back to its sibling, and no other part moves.
pub fn Cast.read_year(edit self, reading: Reading) {
  claim @reading == reading
  claim every part: Part {
    holder = (old self).holder(part)
    is_lost = holder == :felix and not suits(:felix, part, reading)
    @holder(part) == if is_lost { part.sibling } else { holder }
  }

  for at, part in Part.all {
    invariant every other: Part {
      holder = (old self).holder(other)
      is_lost = Int(other) < at and not suits(holder, other, reading)
      @holder(other) == if is_lost { other.sibling } else { holder }
    }

    if misfit(@holder(part), part, reading) is not none { @restore(part) }
  }

  proof siblings_played_apart()
  @reading = reading
}

// How solid someone looks, in percent. Even one part keeps a person plain to see.
pub fn Cast.presence(self, person: Person) -> Int {
  claim 0 <= result <= 100
  claim (result == 0) == (every part: Part { @holder(part) != person })
  claim every part: Part {
    if @holder(part) == person { result >= 28 }
  }

  share = @share(person)
  if share == 0 { return 0 }
  min(if person.is_stranger { 55 + 15 * share } else { 19 + 9 * share }, 100)
}

// Everyone who is still in the family.
pub fn Cast.remaining(self) -> List<Person> {
  claim every person: Person {
    result.has(person) == (any part: Part { @holder(part) == person })
  }

  claim every later in 0..result.size {
    every earlier in 0..later { result[earlier] != result[later] }
  }

  Person.all.filter(person => @share(person) > 0)
}

// Each part that a sibling loses leaves them fainter.
pub proof fn siblings_fade(before: Cast, after: Cast, sibling: Person) {
  require not sibling.is_stranger and after.share(sibling) < before.share(sibling)
  claim after.presence(sibling) < before.presence(sibling)

  before.never_gains(sibling, Part.all)

  // So a sibling never has more than the nine parts that make them fully solid.
  prove Part.all.count(part => part.sibling == sibling) == 9 by { cases sibling }
}

proof fn Cast.never_gains(self, sibling: Person, parts: [Part]) {
  require not sibling.is_stranger
  claim parts.count(part => @holder(part) == sibling)
    <= parts.count(part => part.sibling == sibling)

  if parts.size > 0 { @never_gains(sibling, parts[1..]) }
}

// A part can always go back, since its sibling has no other part in that anecdote.
proof fn siblings_played_apart() {
  claim every part: Part { not part.sibling.is_stranger }
  claim every part: Part {
    every reading: Reading { suits(part.sibling, part, reading) }
  }

  claim every part: Part {
    every other: Part {
      if part != other and part.anecdote == other.anecdote { part.sibling != other.sibling }
    }
  }
}

// The casts differ only by parts that have passed between this stranger and the siblings.
pub spec fn changes_only(before: Cast, after: Cast, mover: Person) -> Bool {
  every part: Part {
    before.holder(part) == after.holder(part)
      or (before.holder(part) == mover and not after.holder(part).is_stranger)
      or (after.holder(part) == mover and not before.holder(part).is_stranger)
  }
}

// A stranger's share is unchanged by what happens to other people's parts.
pub proof fn other_shares_stay(before: Cast, after: Cast, mover: Person) {
  require changes_only(before, after, mover)
  claim every person: Person {
    if person.is_stranger and person != mover { after.share(person) == before.share(person) }
  }

  prove every person: Person {
    if person.is_stranger and person != mover { after.share(person) == before.share(person) }
  } by {
    if person.is_stranger and person != mover {
      count_same(
        Part.all,
        part => after.holder(part) == person,
        part => before.holder(part) == person,
      )
    }
  }
}

pub proof fn same_share(one: Cast, other: Cast, person: Person) {
  require every part: Part {
    (one.holder(part) == person) == (other.holder(part) == person)
  }

  claim one.share(person) == other.share(person)

  count_same(Part.all, part => one.holder(part) == person, part => other.holder(part) == person)
}

pub proof fn same_holders(one: Cast, other: Cast) {
  require every part: Part { one.holder(part) == other.holder(part) }
  require one.reading == other.reading
  claim one == other
}

// A stranger who has only some of their parts in `saved` can be given any of the rest.
pub proof fn can_give_again(cast: Cast, saved: Cast, part: Part) {
  spec stranger = saved.holder(part)

  require cast.reading == saved.reading
  require stranger.is_stranger
    and (cast.holder(part) == stranger or cast.holder(part) == part.sibling)
  require every other: Part {
    if cast.holder(other) == stranger { saved.holder(other) == stranger }
  }

  claim cast.holder(part) == stranger or cast.obstacle(part, stranger) is none

  siblings_played_apart()
}
