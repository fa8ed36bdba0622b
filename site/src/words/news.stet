// Sentences about what a gift or a call has done, and why a gift can't be made.
import ../rules/call { Call }
import ../rules/cast { Cast, Obstacle }
import ../rules/character { character_of }
import ../rules/people { Person, siblings }
import ./manners { epithet }

pub fn excuse(obstacle: Obstacle, person: Person) -> Text {
  name = person.called
  match obstacle {
    :not_a_stranger => "{name} is a real sibling"
    :kept_by(holder) => "{holder.called} won’t give it up"
    :already_in(_) => "{name} is already in this story"
    :unsuited(:unborn) => "{name} wasn’t born yet"
    :unsuited(:dead(year)) => "{name} died in {year}"
    :unsuited(:too_young(0)) => "{name} was only a baby"
    :unsuited(:too_young(age)) => "{name} was {age}, too young"
    :unsuited(:too_old(age)) => "{name} was {age}, too old"
  }
}

pub data News { key person: Person, text: Text, is_grave: Bool = false }

// What a stranger's parts have made of them, and of each sibling who lost some.
pub fn news(cast: Cast, stranger: Person) -> List<News> {
  before = cast.without(stranger)
  losers = siblings.filter(sibling => cast.share(sibling) < before.share(sibling))
  var items = losers.map(sibling => change(before, cast, sibling, suffix: " left"))
  if character_of(cast, stranger) is some(character) {
    items.push(News { person: stranger, text: "becomes {epithet(character.manner())}" })
  }

  items
}

// What a call has made of each sibling whose part it moved, eldest first, and of the stranger.
pub fn call_news(call: Call, before: Cast, after: Cast) -> List<News> {
  concerned = siblings.filter(it => it == call.part.sibling or call.exchange?.sibling == some(it))
  people = concerned.sorted_by(it => it.born(after.reading)) + [before.holder(call.part)]
  people.map(person => change(before, after, person))
}

fn change(before: Cast, after: Cast, person: Person, suffix: Str = "") -> News {
  now = character_of(after, person) else return News { person, text: "vanishes", is_grave: true }
  verb = match character_of(before, person) {
    none => "comes back as"
    some(was) => if was.manner() == now.manner() { "is still" } else { "becomes" }
  }

  share = now.parts.size.with_noun("part", "parts")
  News { person, text: "{verb} {epithet(now.manner())}, with {share}{suffix}" }
}
