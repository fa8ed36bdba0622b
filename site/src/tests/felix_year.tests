// Felix's smudged year: what reading it changes, and then the button that reads it.
import test_tabs { BrowserTab, css, open_tab, wait }
import ../model { expect_age }
import ../rules/calendar { Day }
import ../rules/parts { Part }
import ../rules/people { Person }
import ../rules/plays { monday_with }
import ../steps {
  ask_for, expect_in_plain_view, expect_reload_changes_nothing, note_says, open_monday, open_week,
  press_parts, seated, turn_away, welcome,
}

with test_tabs

const neglected: List<Part> = [:not_picked, :left_behind, :not_woken]

fn excuse_for(tab: BrowserTab, part: Part) -> Text {
  tab.texts(css("#part-{part.name} .excuse")).join("")
}

fn year_buttons(tab: BrowserTab) -> Int {
  tab.texts(css("button")).count(label => label.starts_with("Read it as"))
}

test "only Monday morning's year is in doubt" {
  tab = open_tab("/")
  var doubts = tab.texts(css(".doubt"))
  for _ in Day.all {
    tab.click("Go to bed")
    doubts += tab.texts(css(".doubt"))
    turn_away(tab)
    doubts += tab.texts(css(".doubt"))
  }

  expect doubts == ["The last figure is smudged. It could be 1963 or 1968."]
}

test "reading 1968 makes Felix a boy, and reading 1963 leaves the morning as it began" {
  tab = open_monday()
  began = tab.screen()
  expect note_says(tab, 1963) and tab.count(css(".gift")) == 23
  expect excuse_for(tab, :sang) == "Felix was 17, too old"
  expect_age(tab, ".sitter[data-person=felix]", 20)

  tab.press_in("Read it as 1968", "enter")
  expect note_says(tab, 1968) and tab.is_focused("Read it as 1963")
  expect tab.count(css(".gift")) == 25 and tab.count(css(".contents .open")) == 25
  expect tab.is_visible("Give to Felix: the one who sang")
  expect excuse_for(tab, :broke_window) == "Felix was 3, too young"
  expect excuse_for(tab, :drove) == "Felix was 12, too young"
  expect tab.has_text(css(".diary"), "a lanky boy") and not tab.has_text(css(".diary"), "young man")
  expect tab.texts(css("blockquote")) == [
    "I wouldn’t need much. I could have been left behind, you know. I wouldn’t have minded. — Felix, born 1968",
  ]
  expect tab.texts(css(".tally")) == ["Felix needs 3 parts"]
  expect_age(tab, ".sitter[data-person=felix]", 15)

  tab.press("enter")
  expect tab.screen() == began
}

test "Felix keeps the parts that suit both years, and is younger in them" {
  tab = open_monday()
  press_parts(tab, [:not_picked, :lit_fuse, :signed_forms])
  held = tab.texts(css(".retold .role"))
  expect tab.has_text(css("#part-signed_forms"), "signed it, at 33")
  tab.click("Read it as 1968")
  expect tab.texts(css(".retold .role")) == held and not tab.is_disabled("Welcome Felix")
  expect tab.has_text(css("#part-signed_forms"), "signed it, at 28")
  tab.click("Characters")
  expect tab.texts(css("#character-felix .eyebrow")) == ["Born 1968 · 3 parts"]
}

test "a part that doesn't suit the other year goes back, and stays back" {
  tab = open_monday()
  press_parts(tab, [:drove, :lit_fuse, :cooked])
  tab.click("Read it as 1968")
  expect tab.has_text(css("#part-drove"), "So Ruth drove, at 19")
  expect tab.texts(css(".tally")) == ["Felix needs 1 more"] and tab.is_disabled("Welcome Felix")
  press_parts(tab, [:sang])
  tab.click("Read it as 1963")
  expect tab.texts(css(".retold .role")) == ["the one who lit the fuse", "the one who cooked"]
}

test "the Felix of 1968 frees Josie, and then his year can't be read again" {
  tab = open_monday()
  tab.click("Read it as 1968")
  expect year_buttons(tab) == 1
  welcome(tab, neglected)
  expect tab.texts(css(".diary li"))
    == ["Josie becomes the clown, with 6 parts left.", "Felix becomes the forgotten one."]
  expect tab.has_text(css(".forecast"), "There is room in 11 stories.")
  for _ in 0..5 {
    expect year_buttons(tab) == 0
    tab.click("Go to bed")
    expect year_buttons(tab) == 0
    turn_away(tab)
  }
}

// Presses each button in turn, and reloads after every one.
fn click_and_reload(tab: BrowserTab, labels: [Str]) {
  for label in labels {
    tab.click(label)
    expect_reload_changes_nothing(tab)
  }
}

test "1968 decides a call and a seat, through every reload, until the week is lived again" {
  set_time_limit(120s)
  tab = open_monday()
  click_and_reload(tab, [
    "Read it as 1968",
    "Give to Felix: the one who wasn’t picked",
    "Give to Felix: the one who was left behind",
    "Give to Felix: the one nobody woke",
    "Welcome Felix",
    "Go to bed",
    "Turn her away",
  ])

  ask_for(tab, :left_behind)
  offered = tab.texts(css(".choice .what"))
  expect offered.size == 21 and offered.first() == "the one who said the word"
  expect not offered.has("the one who drove") and not offered.has("the one who climbed the tower")
  tab.click(css(".choice .what", text: "the one who sang"))
  expect_reload_changes_nothing(tab)
  expect tab.texts(css(".call li")) == [
    "Josie is still the clown, with 7 parts.",
    "Kit is still the pet, with 8 parts.",
    "Felix is still the forgotten one, with 3 parts.",
  ]

  for him in ["him", "her", "him", "her"] {
    click_and_reload(tab, ["Go to bed", "Turn {him} away"])
  }

  click_and_reload(tab, ["Go to bed"])
  expect seated(tab) == [Person.ruth, :danny, :josie, :felix, :kit]
  expect tab.texts(css(".chapter h2")) == ["More of Us, Much the Same"]
  click_and_reload(tab, ["Live the week again", "Go to bed"])
  expect note_says(tab, 1963)
}

test "thinking again keeps the year with the refused offer, and starting over forgets it" {
  tab = open_monday()
  tab.click("Read it as 1968")
  press_parts(tab, [:sang, :built_rocket])
  tab.click("Turn him away")
  tab.reload()
  tab.click("Think again")
  expect note_says(tab, 1968) and tab.texts(css(".tally")) == ["Felix needs 1 more"]
  expect tab.has_text(css("#part-built_rocket"), "Felix, who was 13, built the rocket")
  tab.click("Start over")
  tab.click("Start the week over")
  tab.click("Go to bed")
  expect note_says(tab, 1963)
}

test "the year's button can be pressed again and again, and stays in view with the focus" {
  set_time_limit(120s)
  (width, height) = each((320, 568), (667, 375), (1024, 600), (1280, 800))
  tab = open_monday()
  tab.resize(width, height)
  tab.press("tab")
  for year in [1968, 1963, 1968, 1963] {
    expect tab.is_focused("Read it as {year}")
    expect_in_plain_view(tab, ":focus", height)
    tab.press(if year == 1968 { "enter" } else { "space" })
    expect tab.texts(css("cite")) == ["— Felix, born {year}"]
  }
}

// Clicks wherever the pointer is, a second after the last time. The year changes, and the button
// stays where it was.
fn read_without_moving(tab: BrowserTab, year: Int) {
  wait(1s)
  before = tab.bounding_box(css(".year-button"))
  tab.pointer_down()
  tab.pointer_up()
  expect tab.texts(css("cite")) == ["— Felix, born {year}"]
  expect tab.is_focused(css(".year-button"))
  after = tab.bounding_box(css(".year-button"))
  expect (after.x, after.y) == (before.x, before.y)
}

test "a second click in the same spot reads the year back" {
  set_time_limit(120s)
  (width, height) = each((1280, 800), (1280, 720), (1100, 700), (540, 720))
  tab = open_monday()
  tab.resize(width, height)
  tab.focus("Read it as 1968")
  tab.hover("Read it as 1968")
  for year in [1968, 1963] { read_without_moving(tab, year) }
}

// Reading 1968 takes back none of these, some, or all. That changes the album, the cards and the
// bar.
const on_trial: List<List<Part>> = [
  [],
  [:drove, :cooked, :gave_speech, :held_baby, :climbed_tower, :crossed_ice, :broke_window],
  [:drove, :held_baby, :climbed_tower],
]

// Pointing at the button by its name would first scroll it well clear of the bar.
fn read_both_ways(tab: BrowserTab) {
  (button, body) = (tab.bounding_box(css(".year-button")), tab.bounding_box(css("body")))
  tab.point_at(css("body"), button.x + 50.0 - body.x, button.y + button.height / 2.0 - body.y)
  expect tab.bounding_box(css(".year-button")) == button
  for year in [1968, 1963] { read_without_moving(tab, year) }
}

test "the year's button stays under the pointer at any width, even right beside the bar" {
  set_time_limit(120s)
  tab = open_week(monday_with(on_trial[each(0..on_trial.size)]))
  width = each(320, 340, 360, 390, 540, 700, 901, 1100, 1280, 1440)
  tab.resize(width, 1000)
  if width <= 900 {
    (button, bar) = (tab.bounding_box(css(".year-button")), tab.bounding_box(css(".answer")))
    tab.resize(width, (button.y + button.height + bar.height + 1.0).to_int_clamped(0, 2000))
  }

  read_both_ways(tab)
}

test "the year's button stays under the pointer at the foot of the album or the cards" {
  set_time_limit(120s)
  tab = open_week(monday_with(on_trial[each(1..on_trial.size)]))
  tab.click(each("Album", "Characters"))
  (width, height) = each((910, 460), (1040, 250), (1040, 280), (1280, 800), (1280, 2000))
  tab.resize(width, height)
  for target in [".mantel", "#pages"] { tab.scroll_by(css(target), 0.0, 100000.0) }
  read_both_ways(tab)
}
