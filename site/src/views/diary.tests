import test_tabs { BrowserTab, css, open_tab, wait }
import ../model { held_by, with_all_offered }
import ../rules/call { Call }
import ../rules/parts { Part }
import ../rules/plays { felix_three, monday_with, play_at_random, play_giving }
import ../steps { expect_in_plain_view, open_monday, open_week, pass_until, press_parts, turn_away }

with test_tabs

test "each morning brings its own stranger, whom the row of days then names" {
  tab = open_monday()
  expect tab.has_text(css("blockquote"), "I could have broken that window. — Felix, born 1963")
  pass_until(tab, :morning(:thursday))
  expect tab.is_visible("Thursday morning") and tab.is_visible("The one in the red scarf")
  expect tab.has_text(css("blockquote"), "something in them. — Iris, 1966–1989")
  expect tab.texts(css(".tally")) == ["Iris needs 6 parts"]
  today = css(".masthead [aria-current=true]")
  expect tab.count(today) == 1 and tab.has_text(today, "Iris")
  expect not tab.has_text(css(".masthead"), "Otto")
}

test "the evening's entry follows your answer" {
  tab = open_monday()
  press_parts(tab, [:drove, :cooked, :signed_forms])
  tab.click("Welcome Felix")
  expect tab.has_text(css("#diary"), "still a vegetarian")
  expect tab.texts(css("#diary li"))
    == ["Ruth becomes the daredevil, with 6 parts left.", "Felix becomes the responsible one."]
  tab.click("Think again")
  tab.click("Turn him away")
  expect tab.has_text(css("#diary"), "only wall again") and tab.count(css("#diary li")) == 0
}

test "the diary says who is coming, from Monday night to Friday night" {
  tab = open_tab("/")
  var foretold = tab.texts(css(".forecast"))
  for _ in Day.all {
    tab.click("Go to bed")
    expect tab.count(css(".forecast")) == 0
    turn_away(tab)
    foretold += tab.texts(css(".forecast"))
  }

  expect foretold == [
    "Somebody born in 1973 is coming tomorrow, and needs 4 parts. There is room in 11 stories.",
    "Somebody born in 1957 is coming tomorrow, and needs 5 parts. There is room in 10 stories.",
    "Somebody born in 1966 is coming tomorrow, and needs 6 parts. There is room in 9 stories.",
    "Somebody born in 1971 is coming tomorrow, and needs 7 parts. There is room in 11 stories.",
    "Somebody born in 1965 is coming tomorrow, and needs 8 parts. There is room in 12 stories.",
  ]
}

test "the forecast words one story and no story" {
  (seed, stories) = each((3, "1 story"), (38, "no story"))
  expect open_week(play_at_random(u32(seed), :evening(:friday))).texts(css(".forecast"))
    == ["Somebody born in 1965 is coming tomorrow, and needs 8 parts. There is room in {stories}."]
}

test "the room that's foretold is the most parts that can be given" (seed: u32, today: Day) {
  var week = play_at_random(seed, :evening(today))
  foretold = forecast(week).map(it => (it.day, it.room))
  week.sleep()
  expect foretold
    == week.asking().map(day => (day, held_by(with_all_offered(week), day.stranger).size))
}

test "the diary tells of the call after the welcome, until you take it back" {
  var week = play_giving([felix_three, [:baby, :sang, :not_woken, :took_boat]], :evening(:tuesday))
  before = open_week(week).screen()
  week.ring(Call { part: :drove, exchange: :danced })
  tab = open_week(week)
  expect tab.texts(css(".call p, .call blockquote")) == [
    "I rang Felix, and asked for the one who drove. I offered him the one who danced with Aunt Vi.",
    "A swap? Go on, then. I’d only just got that one to fit, but no harm done. — Felix",
  ]
  expect tab.texts(css("#diary li")) == [
    "Ruth becomes the responsible one, with 6 parts left.",
    "Josie is still the forgotten one, with 8 parts left.",
    "Kit is still the pet, with 7 parts left.",
    "Nell becomes the forgotten one.",
    "Ruth is still the responsible one, with 7 parts.",
    "Danny is still the black sheep, with 7 parts.",
    "Felix is still the responsible one, with 3 parts.",
  ]
  tab.click("Take back the call")
  expect tab.screen() == before and tab.is_focused(css("#diary"))
}

test "only Monday morning's year is in doubt" {
  tab = open_tab("/")
  var doubts = tab.texts(css(".smudge"))
  for _ in Day.all {
    tab.click("Go to bed")
    doubts += tab.texts(css(".smudge"))
    turn_away(tab)
    doubts += tab.texts(css(".smudge"))
  }

  expect doubts == ["The last figure is smudged. It could be 1963 or 1968."]
}

test "the year's button can be pressed again and again, and stays in view with the focus" {
  set_time_limit(120s)
  (width, height) = each((320, 568), (667, 375), (1024, 600), (1280, 800))
  tab = open_monday()
  tab.resize(width, height)
  tab.press("tab")
  for year in [1968, 1963, 1968, 1963] {
    expect tab.is_focused("Read it as {year}")
    expect_in_plain_view(tab, ":focus", height)
    tab.press(if year == 1968 { "enter" } else { "space" })
    expect tab.texts(css("cite")) == ["— Felix, born {year}"]
  }
}

// Clicks wherever the pointer is, a second after the last time. The year changes, and the button
// stays where it was.
fn read_without_moving(tab: BrowserTab, year: Int) {
  wait(1s)
  before = tab.bounding_box(css(".diary button"))
  tab.pointer_down()
  tab.pointer_up()
  expect tab.texts(css("cite")) == ["— Felix, born {year}"]
  expect tab.is_focused(css(".diary button"))
  after = tab.bounding_box(css(".diary button"))
  expect (after.x, after.y) == (before.x, before.y)
}

test "a second click in the same spot reads the year back" {
  set_time_limit(120s)
  (width, height) = each((1280, 800), (1280, 720), (1100, 700), (540, 720))
  tab = open_monday()
  tab.resize(width, height)
  tab.focus("Read it as 1968")
  tab.hover("Read it as 1968")
  for year in [1968, 1963] { read_without_moving(tab, year) }
}

// Reading 1968 takes back none of these, some, or all. That changes the album, the cards and the
// bar.
const on_trial: List<List<Part>> = [
  [],
  [:drove, :cooked, :gave_speech, :held_baby, :climbed_tower, :crossed_ice, :broke_window],
  [:drove, :held_baby, :climbed_tower],
]

// Pointing at the button by its name would first scroll it well clear of the bar.
fn read_both_ways(tab: BrowserTab) {
  (button, body) = (tab.bounding_box(css(".diary button")), tab.bounding_box(css("body")))
  tab.point_at(css("body"), button.x + 50.0 - body.x, button.y + button.height / 2.0 - body.y)
  expect tab.bounding_box(css(".diary button")) == button
  for year in [1968, 1963] { read_without_moving(tab, year) }
}

test "the year's button stays under the pointer at any width, even right beside the bar" {
  set_time_limit(120s)
  tab = open_week(monday_with(on_trial[each(0..on_trial.size)]))
  width = each(320, 340, 360, 390, 540, 700, 901, 1100, 1280, 1440)
  tab.resize(width, 1000)
  if width <= 900 {
    (button, bar) = (tab.bounding_box(css(".diary button")), tab.bounding_box(css(".answer")))
    tab.resize(width, (button.y + button.height + bar.height + 1.0).to_int_clamped(0, 2000))
  }

  read_both_ways(tab)
}

test "the year's button stays under the pointer at the foot of the album or the cards" {
  set_time_limit(120s)
  tab = open_week(monday_with(on_trial[each(1..on_trial.size)]))
  tab.click(each("Album", "Characters"))
  (width, height) = each((910, 460), (1040, 250), (1040, 280), (1280, 800), (1280, 2000))
  tab.resize(width, height)
  for target in [".mantel", "#pages"] { tab.scroll_by(css(target), 0.0, 100000.0) }
  read_both_ways(tab)
}

test "a part that doesn't suit the other year goes back, and stays back" {
  tab = open_monday()
  press_parts(tab, [:drove, :lit_fuse, :cooked])
  tab.click("Read it as 1968")
  expect tab.has_text(css("#part-drove"), "So Ruth drove, at 19")
  expect tab.texts(css(".tally")) == ["Felix needs 1 more"] and tab.is_disabled("Welcome Felix")
  press_parts(tab, [:sang])
  tab.click("Read it as 1963")
  expect tab.texts(css(".retold .role")) == ["the one who lit the fuse", "the one who cooked"]
}
