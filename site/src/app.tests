import test_tabs { BrowserTab, becomes_true, css, open_tab }
import ./model { born_in, expect_age, expect_drawn, held_by, manner_of, solidity }
import ./rules/character { family }
import ./rules/parts { Anecdote, Part }
import ./rules/people { Person }
import ./rules/plays { monday_with, play_at_random, play_crowded, play_leaving }
import ./rules/week { Day, Hour, Week }
import ./steps {
  expect_in_plain_view, open_monday, open_week, play_week, press_parts, turn_away_button,
}
import ./words/anecdotes { role, telling }
import ./words/manners { epithet, sketch }

test "the photograph shows the four real siblings" with test_tabs {
  tab = open_tab("/")
  expect tab.attribute(css(".portrait"), "aria-label")
    == "The photograph: Mum, Dad, Ruth, Danny, Josie, Kit"
  expect tab.count(css(".sitter")) == 4
}

test "the album tells a dozen anecdotes as they happened" with test_tabs {
  tab = open_tab("/")
  expect tab.count(css(".story")) == 12
  expect tab.texts(css("#story-seaside .role"))
    == ["the one who drove", "the one who sang", "the one who was left behind"]
  expect tab.texts(css("#story-seaside .name")) == ["Ruth", "Kit", "Josie"]
  expect tab.texts(css("#story-seaside .ages")) == ["ages 17–30", "ages 5–12", "ages 7–15"]
  expect tab.texts(css("#story-seaside .streak")) == ["duty", "mischief", "neglect"]
  expect tab.texts(css("#story-seaside .burden")) == ["duty", "neglect"]
}

test "the help opens and closes" with test_tabs {
  tab = open_tab("/")
  tab.click("How it works")
  expect tab.texts(css(".help li")).first() == "duty the responsible one"
  expect tab.has_text(css(".help"), "gold dots are parts that they could take, and blue squares")
  expect tab.has_text(css(".help"), "ask for a part back")
  expect tab.has_text(css(".help"), "read it as 1963 or 1968")
  tab.click("Close")
  expect tab.count(css(".help")) == 0
}

test "the help opens at its start on a phone" with test_tabs {
  tab = open_tab("/")
  tab.resize(360, 640)
  tab.click("How it works")
  expect 0.0 < tab.bounding_box(css(".help h2")).y < 100.0
}

test "a morning and the reunion both fit a phone" with test_tabs {
  set_time_limit(120s)
  tab = open_monday()
  tab.resize(360, 740)
  press_parts(tab, [:drove])
  expect not tab.overflows_horizontally(css("html"))
  expect not tab.overflows_horizontally(css(".answer"))
  tab.click("Start over")
  tab.click("Start the week over")
  play_week(tab, :much_the_same)
  expect not tab.overflows_horizontally(css("html"))
}

test "random clicks never break the page" with test_tabs {
  set_time_limit(120s)
  tab = open_monday()
  tab.run_random_steps(120)
}

test "a sibling's pose in the photograph follows their manner" with test_tabs {
  tab = open_monday()

  // Her right hand goes from her hip to above her head.
  hand = css(".sitter[data-person=ruth] > g > .arm circle")
  expect tab.attribute(hand, "cy") == "-81"
  press_parts(tab, [:drove, :cooked])
  expect tab.attribute(hand, "cy") == "-170"
}

test "choosing a year scrolls to its story, just below the tabs" with test_tabs {
  tab = open_tab("/")
  tab.click("1986, The Comet")
  expect becomes_true(2s, () => 50.0 < tab.bounding_box(css("#story-comet")).y < 100.0)
}

test "Tab goes on from the story whose year was chosen" with test_tabs {
  tab = open_monday()
  tab.resize(1280, 800)
  tab.press_in("1992, The Year of the Goose", "enter")
  tab.press("tab")
  expect tab.is_focused("Give to Felix: the one who cooked")
  expect_in_plain_view(tab, ":focus", 800)
}

fn choose_year(tab: BrowserTab, anecdote: Anecdote) {
  tab.press_in("{anecdote.year}, {anecdote.title}", "enter")
}

// In the crowded week most stories have no button, and none has after 1984.
test "any year takes the focus to its story, and Tab to the next button from there" with test_tabs {
  set_time_limit(120s)
  week = each(monday_with([]), play_crowded())
  day = week.asking() else panic("it's a morning")
  tab = open_week(week)
  for anecdote in Anecdote.all {
    choose_year(tab, anecdote)
    expect tab.is_focused(css("#story-{anecdote.name}"))
    tab.press("tab")
    next = Part.all.first_where(part => {
      part.anecdote.year >= anecdote.year and week.cast.obstacle(part, day.stranger) is none
    })

    button = next.map(part => "#part-{part.name} button") else turn_away_button
    expect tab.is_focused(css(button))
  }
}

// The row of years goes on a second line both on a phone and beside a narrow photograph.
test "a chosen story starts just clear of the tabs, in a window of any width" with test_tabs {
  set_time_limit(120s)
  tab = open_monday()
  for width in [320, 600, 601, 760, 901, 1100, 1280] {
    tab.resize(width, 600)
    for anecdote in [Anecdote.goose, :greenhouse] {
      choose_year(tab, anecdote)
      tabs = tab.bounding_box(css(".thumb-index"))
      gap = tab.bounding_box(css("#story-{anecdote.name}")).y - (tabs.y + tabs.height)
      expect -1.0 < gap < 40.0
      tab.press("tab")
      expect_in_plain_view(tab, "#story-{anecdote.name} .gift:focus", 600)
    }
  }
}

fn expect_portrait(tab: BrowserTab, week: Week) {
  var names: List<Text> = ["Mum", "Dad"]
  for person in Person.all {
    sitter = ".sitter[data-person={person.name}]"
    has_parts = not held_by(week, person).is_empty()
    is_asking = week.hour is :morning(day) and day.stranger == person
    if has_parts {
      expect_drawn(tab, sitter, person, manner_of(week, person), solidity(week, person))
    } else if is_asking {
      expect_drawn(tab, sitter, person, none, 55)
    } else {
      expect tab.count(css(sitter)) == 0
    }

    if has_parts or is_asking {
      names.push(person.called)
      expect_age(tab, sitter, 1983 - born_in(week, person))
    }

    shoes = tab.count(css(".empty-shoes[data-person={person.name}]"))
    expect shoes == if has_parts or person.is_stranger { 0 } else { 1 }
  }

  expect tab.attribute(css(".portrait"), "aria-label") == "The photograph: {names.join(", ")}"
}

fn expect_album(tab: BrowserTab, week: Week) {
  expect tab.texts(css(".passage .role")) == Part.all.map(part => "{role(part)}")
  expect tab.texts(css(".telling")) == Part.all.map(part => {
    holder = week.cast.holder(part)
    struck_out = if holder == part.sibling { "" } else { "{part.sibling.called} " }
    telling(part, holder, week.cast.reading).replace(holder.called, "{struck_out}{holder.called}")
  })

  for part in Part.all {
    holder = week.cast.holder(part)
    player = "#story-{part.anecdote.name} .player[data-person={holder.name}]"
    expect_drawn(tab, player, holder, part.streak, solidity(week, holder))
    age = part.anecdote.year - born_in(week, holder)
    expect_age(tab, player, age)
    caption = tab.attribute(css("#story-{part.anecdote.name} .print svg"), "aria-label") else ""
    expect caption.replace(" and ", ", ").split_text(", ").list().has("{holder.called} at {age}")
  }

  // A part has a button just when today's stranger has it, or could have it.
  on_offer = Part.all.filter(part => {
    day = week.asking() else return false
    week.cast.holder(part) == day.stranger or week.cast.obstacle(part, day.stranger) is none
  })

  expect tab.texts(css(".passage:has(.gift) .role")) == on_offer.map(part => "{role(part)}")
}

fn expect_cards(tab: BrowserTab, week: Week) {
  people = Person.all.filter(person => not held_by(week, person).is_empty())
  expect tab.texts(css(".character h3"))
    == people.map(person => "{person.called}, {epithet(manner_of(week, person))}")
  expect tab.texts(css(".sketch")) == family(week.cast).map(character => sketch(character))
  for person in people {
    card = "#character-{person.name}"
    parts = held_by(week, person).map(part => "{role(part)} {part.anecdote.year}")
    expect tab.texts(css("{card} li > span:first-child")).sorted() == parts.sorted()
    expect tab.has_text(css("{card} .eyebrow"), "Born {born_in(week, person)} ·")
    expect_drawn(tab, "{card} .cameo > g", person, manner_of(week, person), solidity(week, person))
  }

  expect tab.count(css(".gone"))
    == Person.all.count(it => not it.is_stranger and not people.has(it))
}

fn expect_desk(week: Week) {
  tab = open_week(week)
  expect_portrait(tab, week)
  expect_album(tab, week)
  tab.click("Characters")
  expect_cards(tab, week)
}

test "the photograph, album and cards show a sibling with any number of parts" with test_tabs {
  set_time_limit(120s)
  left = each(0..=9)
  expect_desk(play_leaving(Person.all[left % 4], left))
}

test "the photograph, album and cards show a stranger trying on their first parts" with test_tabs {
  expect_desk(monday_with([Part.drove, :lit_fuse, :danced][..each(0..=3)]))
}

test "the photograph, album and cards follow a random week, morning and night" with test_tabs {
  set_time_limit(120s)
  seed = each(0..24)
  day = Day.all[seed / 4]
  expect_desk(
    play_at_random(u32(seed), if seed % 2 == 0 { Hour.morning(day) } else { :evening(day) })
  )
}

test "the photograph, album and cards follow a random week's calls" with test_tabs {
  set_time_limit(120s)
  seed = each(0..10)
  expect_desk(play_at_random(u32(seed), :evening(Day.all[1 + seed % 5]), calls: true))
}

test "the photograph, album and cards agree on the Felix of 1968, in a random week" with test_tabs {
  set_time_limit(120s)
  seed = each(0..6)
  hour = if seed % 2 == 0 { Hour.morning(Day.all[seed]) } else { :evening(Day.all[seed]) }
  expect_desk(play_at_random(u32(seed), hour, calls: true, reading: :as_1968))
}
