// Whole stories about Felix's smudged year, played by the page's own buttons.
import test_tabs { BrowserTab, css }
import ./model { expect_age }
import ./rules/parts { Part }
import ./rules/people { Person }
import ./steps {
  ask_for, expect_reload_changes_nothing, note_says, open_monday, press_parts, seated, turn_away,
  welcome,
}

with test_tabs

const neglected: List<Part> = [:not_picked, :left_behind, :not_woken]

fn excuse_for(tab: BrowserTab, part: Part) -> Text {
  tab.texts(css("#part-{part.name} .excuse")).join("")
}

fn year_buttons(tab: BrowserTab) -> Int {
  tab.texts(css("button")).count(label => label.starts_with("Read it as"))
}

test "reading 1968 makes Felix a boy, and reading 1963 leaves the morning as it began" {
  tab = open_monday()
  began = tab.screen()
  expect note_says(tab, 1963) and tab.count(css(".gift")) == 23
  expect excuse_for(tab, :sang) == "Felix was 17, too old"
  expect_age(tab, ".sitter[data-person=felix]", 20)

  tab.press_in("Read it as 1968", "enter")
  expect note_says(tab, 1968) and tab.is_focused("Read it as 1963")
  expect tab.count(css(".gift")) == 25 and tab.count(css(".contents .open")) == 25
  expect tab.is_visible("Give to Felix: the one who sang")
  expect excuse_for(tab, :broke_window) == "Felix was 3, too young"
  expect excuse_for(tab, :drove) == "Felix was 12, too young"
  expect tab.has_text(css("#diary"), "a lanky boy") and not tab.has_text(css("#diary"), "young man")
  expect tab.texts(css("blockquote")) == [
    "I wouldn’t need much. I could have been left behind, you know. I wouldn’t have minded. — Felix, born 1968",
  ]
  expect tab.texts(css(".tally")) == ["Felix needs 3 parts"]
  expect_age(tab, ".sitter[data-person=felix]", 15)

  tab.press("enter")
  expect tab.screen() == began
}

test "Felix keeps the parts that suit both years, and is younger in them" {
  tab = open_monday()
  press_parts(tab, [:not_picked, :lit_fuse, :signed_forms])
  held = tab.texts(css(".retold .role"))
  expect tab.has_text(css("#part-signed_forms"), "signed it, at 33")
  tab.click("Read it as 1968")
  expect tab.texts(css(".retold .role")) == held and not tab.is_disabled("Welcome Felix")
  expect tab.has_text(css("#part-signed_forms"), "signed it, at 28")
  tab.click("Characters")
  expect tab.texts(css("#character-felix .eyebrow")) == ["Born 1968 · 3 parts"]
}

test "the Felix of 1968 frees Josie, and then his year can't be read again" {
  tab = open_monday()
  tab.click("Read it as 1968")
  expect year_buttons(tab) == 1
  welcome(tab, neglected)
  expect tab.texts(css("#diary li"))
    == ["Josie becomes the clown, with 6 parts left.", "Felix becomes the forgotten one."]
  expect tab.has_text(css(".forecast"), "There is room in 11 stories.")
  for _ in 0..5 {
    expect year_buttons(tab) == 0
    tab.click("Go to bed")
    expect year_buttons(tab) == 0
    turn_away(tab)
  }
}

// Presses each button in turn, and reloads after every one.
fn click_and_reload(tab: BrowserTab, labels: [Str]) {
  for label in labels {
    tab.click(label)
    expect_reload_changes_nothing(tab)
  }
}

test "1968 decides a call and a seat, through every reload, until the week is lived again" {
  set_time_limit(120s)
  tab = open_monday()
  click_and_reload(tab, [
    "Read it as 1968",
    "Give to Felix: the one who wasn’t picked",
    "Give to Felix: the one who was left behind",
    "Give to Felix: the one nobody woke",
    "Welcome Felix",
    "Go to bed",
    "Turn her away",
  ])

  ask_for(tab, :left_behind)
  offered = tab.texts(css(".choice .what"))
  expect offered.size == 21 and offered.first() == "the one who said the word"
  expect not offered.has("the one who drove") and not offered.has("the one who climbed the tower")
  tab.click(css(".choice .what", text: "the one who sang"))
  expect_reload_changes_nothing(tab)
  expect tab.texts(css("#call li")) == [
    "Josie is still the clown, with 7 parts.",
    "Kit is still the pet, with 8 parts.",
    "Felix is still the forgotten one, with 3 parts.",
  ]

  for him in ["him", "her", "him", "her"] {
    click_and_reload(tab, ["Go to bed", "Turn {him} away"])
  }

  click_and_reload(tab, ["Go to bed"])
  expect seated(tab) == [Person.ruth, :danny, :josie, :felix, :kit]
  expect tab.texts(css(".chapter h2")) == ["More of Us, Much the Same"]
  click_and_reload(tab, ["Live the week again", "Go to bed"])
  expect note_says(tab, 1963)
}

test "thinking again keeps the year with the refused offer, and starting over forgets it" {
  tab = open_monday()
  tab.click("Read it as 1968")
  press_parts(tab, [:sang, :built_rocket])
  tab.click("Turn him away")
  tab.reload()
  tab.click("Think again")
  expect note_says(tab, 1968) and tab.texts(css(".tally")) == ["Felix needs 1 more"]
  expect tab.has_text(css("#part-built_rocket"), "Felix, who was 13, built the rocket")
  tab.click("Start over")
  tab.click("Start the week over")
  tab.click("Go to bed")
  expect note_says(tab, 1963)
}
