import test_tabs { BrowserTab, css }
import ./model { born_in, expect_age, expect_drawn, held_by, manner_of, solidity }
import ./rules/calendar { Day, Hour }
import ./rules/character { family }
import ./rules/parts { Part }
import ./rules/people { Person }
import ./rules/plays { monday_with, play_at_random, play_leaving, play_to }
import ./rules/week { Week }
import ./steps { open_monday, open_week, play_week, press_parts }
import ./words/anecdotes { role, telling }
import ./words/manners { epithet, sketch }

test "a morning and the reunion both fit a phone" with test_tabs {
  set_time_limit(120s)
  tab = open_monday()
  tab.resize(360, 740)
  press_parts(tab, [:drove])
  expect not tab.overflows_horizontally(css("html"))
  expect not tab.overflows_horizontally(css(".answer"))
  tab.click("Start over")
  tab.click("Start the week over")
  play_week(tab, :much_the_same)
  expect not tab.overflows_horizontally(css("html"))
}

test "random clicks never break the page" with test_tabs {
  set_time_limit(120s)
  tab = open_monday()
  tab.run_random_steps(120)
}

test "random clicks at night never break the page" with test_tabs {
  set_time_limit(120s)
  open_week(play_to(:scapegoat, until: :evening(:wednesday))).run_random_steps(60)
}

fn expect_portrait(tab: BrowserTab, week: Week) {
  var names: List<Text> = ["Mum", "Dad"]
  for person in Person.all {
    sitter = ".sitter[data-person={person.name}]"
    has_parts = not held_by(week, person).is_empty()
    is_asking = week.hour is :morning(day) and day.stranger == person
    if has_parts {
      expect_drawn(tab, sitter, person, manner_of(week, person), solidity(week, person))
    } else if is_asking {
      expect_drawn(tab, sitter, person, none, 55)
    } else {
      expect tab.count(css(sitter)) == 0
    }

    if has_parts or is_asking {
      names.push(person.called)
      expect_age(tab, sitter, 1983 - born_in(week, person))
    }

    shoes = tab.count(css(".empty-shoes[data-person={person.name}]"))
    expect shoes == if has_parts or person.is_stranger { 0 } else { 1 }
  }

  expect tab.attribute(css(".portrait"), "aria-label") == "The photograph: {names.join(", ")}"
}

fn expect_album(tab: BrowserTab, week: Week) {
  expect tab.texts(css(".passage .role")) == Part.all.map(part => "{role(part)}")
  expect tab.texts(css(".telling")) == Part.all.map(part => {
    holder = week.cast.holder(part)
    struck_out = if holder == part.sibling { "" } else { "{part.sibling.called} " }
    telling(part, holder, week.cast.reading).replace(holder.called, "{struck_out}{holder.called}")
  })

  for part in Part.all {
    holder = week.cast.holder(part)
    player = "#story-{part.anecdote.name} .player[data-person={holder.name}]"
    expect_drawn(tab, player, holder, part.streak, solidity(week, holder))
    age = part.anecdote.year - born_in(week, holder)
    expect_age(tab, player, age)
    caption = tab.attribute(css("#story-{part.anecdote.name} .print svg"), "aria-label") else ""
    expect caption.replace(" and ", ", ").split_text(", ").list().has("{holder.called} at {age}")
  }

  // A part has a button just when today's stranger has it, or could have it.
  on_offer = Part.all.filter(part => {
    day = week.asking() else return false
    week.cast.holder(part) == day.stranger or week.cast.obstacle(part, day.stranger) is none
  })

  expect tab.texts(css(".passage:has(.gift) .role")) == on_offer.map(part => "{role(part)}")
}

fn expect_cards(tab: BrowserTab, week: Week) {
  people = Person.all.filter(person => not held_by(week, person).is_empty())
  expect tab.texts(css(".character h3"))
    == people.map(person => "{person.called}, {epithet(manner_of(week, person))}")
  expect tab.texts(css(".sketch")) == family(week.cast).map(character => sketch(character))
  for person in people {
    card = "#character-{person.name}"
    parts = held_by(week, person).map(part => "{role(part)} {part.anecdote.year}")
    expect tab.texts(css("{card} li > span:first-child")).sorted() == parts.sorted()
    expect tab.has_text(css("{card} .eyebrow"), "Born {born_in(week, person)} ·")
    expect_drawn(tab, "{card} .cameo > g", person, manner_of(week, person), solidity(week, person))
  }

  expect tab.count(css(".gone"))
    == Person.all.count(it => not it.is_stranger and not people.has(it))
}

fn expect_desk(week: Week) {
  tab = open_week(week)
  expect_portrait(tab, week)
  expect_album(tab, week)
  tab.click("Characters")
  expect_cards(tab, week)
}

test "the photograph, album and cards show a sibling with any number of parts" with test_tabs {
  set_time_limit(120s)
  left = each(0..=9)
  expect_desk(play_leaving(Person.all[left % 4], left))
}

test "the photograph, album and cards show a stranger trying on their first parts" with test_tabs {
  expect_desk(monday_with([Part.drove, :lit_fuse, :danced][..each(0..=3)]))
}

test "the photograph, album and cards follow a random week, morning and night" with test_tabs {
  set_time_limit(120s)
  seed = each(0..24)
  day = Day.all[seed / 4]
  expect_desk(
    play_at_random(u32(seed), if seed % 2 == 0 { Hour.morning(day) } else { :evening(day) })
  )
}

test "the photograph, album and cards follow a random week's calls" with test_tabs {
  set_time_limit(120s)
  seed = each(0..10)
  expect_desk(play_at_random(u32(seed), :evening(Day.all[1 + seed % 5]), calls: true))
}

test "the photograph, album and cards agree on the Felix of 1968, in a random week" with test_tabs {
  set_time_limit(120s)
  seed = each(0..6)
  hour = if seed % 2 == 0 { Hour.morning(Day.all[seed]) } else { :evening(Day.all[seed]) }
  expect_desk(play_at_random(u32(seed), hour, calls: true, reading: :as_1968))
}
