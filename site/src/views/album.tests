import test_tabs { BrowserTab, becomes_true, css, open_tab }
import ../rules/plays { monday_with, play_crowded }
import ../steps {
  expect_in_plain_view, opacity, open_monday, open_week, press_parts, turn_away_button,
}

with test_tabs

test "the album tells a dozen anecdotes as they happened" {
  tab = open_tab("/")
  expect tab.count(css(".story")) == 12
  expect tab.texts(css("#story-seaside .role"))
    == ["the one who drove", "the one who sang", "the one who was left behind"]
  expect tab.texts(css("#story-seaside .name")) == ["Ruth", "Kit", "Josie"]
  expect tab.texts(css("#story-seaside .ages")) == ["ages 17–30", "ages 5–12", "ages 7–15"]
  expect tab.texts(css("#story-seaside .streak")) == ["duty", "mischief", "neglect"]
  expect tab.texts(css("#story-seaside .burden")) == ["duty", "neglect"]
}

test "giving a part rewrites the story and fades the sibling, and giving it back mends both" {
  tab = open_monday()
  tab.click("Give to Felix: the one who drove")
  expect tab.has_text(css("#part-drove"), "Felix drove, at 17, with his harmonica")
  expect tab.texts(css("#part-drove del")) == ["Ruth"]
  expect opacity(tab, "ruth") == "91%" and opacity(tab, "danny") == "100%"
  expect opacity(tab, "felix") == "70%"
  expect tab.is_focused("Back to Ruth: the one who drove")
  tab.click("Back to Ruth: the one who drove")
  expect tab.has_text(css("#part-drove"), "So Ruth drove, at 19")
  expect opacity(tab, "ruth") == "100%"
}

test "a button that's beside its telling stays put when the part is given, however it's retold" {
  set_time_limit(120s)
  tab = open_monday()
  tab.resize(each(700, 932, 1280), 800)
  for part in Part.all.filter(it => tab.count(css("#part-{it.name} button")) == 1) {
    button = css("#part-{part.name} button")
    tab.focus(button)
    before = tab.bounding_box(button)
    tab.press("enter")
    expect tab.count(css(".retold")) == 1 and tab.bounding_box(button) == before
    tab.press("enter")
  }
}

test "the row of years marks the parts that are open to the stranger, and those taken" {
  tab = open_monday()
  christening = ".contents button:nth-child(2)"
  expect tab.count(css("{christening} .open")) == 1 and tab.count(css(".contents .taken")) == 0
  press_parts(tab, [:held_baby])
  expect tab.count(css("{christening} .open")) == 0 and tab.count(css("{christening} .taken")) == 1
}

test "choosing a year scrolls to its story, just below the tabs" {
  tab = open_tab("/")
  tab.click("1986, The Comet")
  expect becomes_true(2s, () => 50.0 < tab.bounding_box(css("#story-comet")).y < 100.0)
}

test "Tab goes on from the story whose year was chosen" {
  tab = open_monday()
  tab.resize(1280, 800)
  tab.press_in("1992, The Year of the Goose", "enter")
  tab.press("tab")
  expect tab.is_focused("Give to Felix: the one who cooked")
  expect_in_plain_view(tab, ":focus", 800)
}

fn choose_year(tab: BrowserTab, anecdote: Anecdote) {
  tab.press_in("{anecdote.year}, {anecdote.title}", "enter")
}

// In the crowded week most stories have no button, and none has after 1984.
test "any year takes the focus to its story, and Tab to the next button from there" {
  set_time_limit(120s)
  week = each(monday_with([]), play_crowded())
  day = week.asking() else panic("it's a morning")
  tab = open_week(week)
  for anecdote in Anecdote.all {
    choose_year(tab, anecdote)
    expect tab.is_focused(css("#story-{anecdote.name}"))
    tab.press("tab")
    next = Part.all.first_where(part => {
      part.anecdote.year >= anecdote.year and week.cast.obstacle(part, day.stranger) is none
    })

    button = next.map(part => "#part-{part.name} button") else turn_away_button
    expect tab.is_focused(css(button))
  }
}

// The row of years goes on a second line both on a phone and beside a narrow photograph.
test "a chosen story starts just clear of the tabs, in a window of any width" {
  set_time_limit(120s)
  tab = open_monday()
  for width in [320, 600, 601, 760, 901, 1100, 1280] {
    tab.resize(width, 600)
    for anecdote in [Anecdote.goose, :greenhouse] {
      choose_year(tab, anecdote)
      tabs = tab.bounding_box(css(".thumb-index"))
      gap = tab.bounding_box(css("#story-{anecdote.name}")).y - (tabs.y + tabs.height)
      expect -1.0 < gap < 40.0
      tab.press("tab")
      expect_in_plain_view(tab, "#story-{anecdote.name} .gift:focus", 600)
    }
  }
}
