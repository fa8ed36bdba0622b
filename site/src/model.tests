// What the page should show of a person or a call, worked out the slow way from who holds each
// part.
import test_tabs { BrowserTab, css }
import ./art/looks { look_of }
import ./art/poses { mouth }
import ./rules/calendar { Day }
import ./rules/call { Call }
import ./rules/parts { Part, Streak }
import ./rules/people { Person }
import ./rules/week { Week }

pub fn held_by(week: Week, person: Person) -> List<Part> {
  Part.all.filter(part => week.cast.holder(part) == person)
}

// In the order of Person, with Felix as every week begins.
const births = [1961, 1964, 1967, 1972, 1963, 1973, 1957, 1966, 1971, 1965]

pub fn born_in(week: Week, person: Person) -> Int {
  if person == :felix and week.cast.reading == :as_1968 { 1968 } else { births[Int(person)] }
}

// The morning once its stranger has been offered every part in the album.
pub fn with_all_offered(week: Week) -> Week {
  var offered = copy week
  for part in Part.all { offered.give(part) }
  offered
}

// The sort is stable, so a tie goes to the first streak in the list.
pub fn manner_of(week: Week, person: Person) -> Streak {
  parts = held_by(week, person)
  Streak.all.sorted_by(streak => -parts.count(part => part.streak == streak))[0]
}

// In percent, by the number of parts held.
const sibling_solidity = [0, 28, 37, 46, 55, 64, 73, 82, 91, 100]
const stranger_solidity = [0, 70, 85, 100]

pub fn solidity(week: Week, person: Person) -> Int {
  share = held_by(week, person).size
  if person.is_stranger { stranger_solidity[min(share, 3)] } else { sibling_solidity[share] }
}

// The selector matches one drawing, which is this solid, and has this person's hair and this
// streak's expression.
pub fn expect_drawn(tab: BrowserTab, selector: Str, person: Person, streak: Streak?, percent: Int) {
  look = look_of(person)
  expect tab.count(css(selector)) == 1
  expect tab.attribute(css(selector), "opacity") == "{percent}%"
  expect tab.count(css("{selector} path[d='{look.hairstyle.in_front}']")) == 1
  expect tab.count(css("{selector} path[d='{mouth(streak)}']")) == 1
}

// The selector matches a whole figure, which is as tall as someone of this age. They stop growing
// at eighteen.
pub fn expect_age(tab: BrowserTab, selector: Str, age: Int) {
  scale = tab.attribute(css("{selector} > g:has(> .arm)"), "transform") else ""
  height = scale.cut(' ').1?.strip_suffix(")")?.to_float() else panic("a figure is scaled")
  expect (100.0 * height).round() == F64(min(30 + 4 * age, 100))
}

// The calls that could be made about a part, from the rules as a player is told them.
pub fn possible_calls(week: Week, part: Part) -> List<Call> {
  :evening(today) = week.hour else return []
  day = Day.all[..Int(today)].first_where(it => it.stranger == week.cast.holder(part))
    else return []
  if week.made_call is not none { return [] }

  kept = held_by(week, day.stranger).filter(other => other != part)
  var calls = List<Call>()
  if kept.size >= day.asks { calls.push(Call { part }) }
  for taken in Part.all {
    year = taken.anecdote.year
    is_suited = taken.youngest <= year - born_in(week, day.stranger) <= taken.oldest
      and year <= (day.stranger.died else year)
    is_in_story = kept.any(other => other.anecdote == taken.anecdote)
    if week.cast.holder(taken) == taken.sibling and is_suited and not is_in_story {
      calls.push(Call { part, exchange: taken })
    }
  }

  calls
}
