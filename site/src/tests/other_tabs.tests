// The game in two tabs at once, and in a tab that has fallen behind the save.
import json
import test_tabs { css, open_tab, wait }
import ../rules/calendar { Day, Hour }
import ../rules/call { Call }
import ../rules/plays {
  felix_three, monday_with, play_at_random, play_giving, play_to, tuesday_night,
}
import ../rules/progress { Progress }
import ../steps {
  ask_for, note_says, open_monday, open_week, press_parts, ring, save_unheard, slot_name,
  turn_away_button, welcome_button,
}

with test_tabs

test "a half-made offer survives a reload, and shows in another tab" {
  tab = open_monday()
  other = open_tab("/")
  press_parts(tab, [:drove])
  press_parts(other, [:cooked])
  tab.reload()
  expect tab.texts(css(".tally")) == ["Felix needs 1 more"]
  other.click("Turn him away")
  expect tab.is_visible("There never was any Felix")
}

test "an offer that's refused in one tab comes back in another" {
  tab = open_monday()
  other = open_tab("/")
  press_parts(tab, [:drove, :cooked])
  tab.click("Turn him away")
  other.click("Think again")
  expect other.texts(css(".retold .role")) == ["the one who drove", "the one who cooked"]
  expect tab.screen() == other.screen()
}

test "the year shows in another tab, and either tab can change it" {
  tab = open_monday()
  other = open_tab("/")
  tab.click("Read it as 1968")
  expect note_says(other, 1968) and other.screen() == tab.screen()
  other.click("Read it as 1963")
  expect note_says(tab, 1963)
}

test "a call shows in another tab, and closes the choices there for good" {
  tab = open_week(tuesday_night())
  other = open_tab("/")
  before = tab.screen()
  ask_for(other, :cooked)
  ring(tab, :drove, :danced)
  expect other.count(css(".call")) == 1 and other.screen() == tab.screen()
  tab.click("Take back the call")
  expect other.screen() == before
}

test "a press in an out-of-date tab changes nothing, and brings the tab up to date" {
  set_time_limit(120s)
  (shown, button) = each(
    (Hour.prologue, ".diary .primary"),
    (Hour.morning(:monday), "#part-drove button"),
    (Hour.morning(:monday), ".diary button"),
    (Hour.morning(:monday), turn_away_button),
    (Hour.morning(:monday), welcome_button),
    (Hour.evening(:monday), ".diary .primary"),
    (Hour.evening(:monday), ".diary button:not(.primary)"),
    (Hour.reunion, ".endings button"),
  )

  // The saved week may be at the very same hour, with other gifts.
  day = each(Day.monday, :saturday)
  newer = play_at_random(3, each(Hour.morning(day), :evening(day)))
  tab = open_week(play_to(:much_the_same, until: shown))
  save_unheard(tab, newer)
  tab.click(css(button))
  expect json.decode<Progress>(tab.stored(:local, slot_name) else "").week() == newer
  expect tab.screen() == open_tab("/").screen()
}

test "going to bed in a tab that's still on Monday doesn't make Thursday's answer final" {
  tab = open_monday()
  tab.click("Turn him away")
  save_unheard(tab, play_at_random(3, :evening(:thursday)))
  expect tab.is_visible("Monday night")
  tab.click("Go to bed")
  expect tab.texts(css(".diary .eyebrow")) == ["Thursday night"]
}

test "a tab that missed a change to the refused offer doesn't bring back the old one" {
  tab = open_monday()
  press_parts(tab, [:cooked])
  tab.click("Turn him away")
  var newer = play_to(:much_the_same, until: :morning(:monday))
  newer.turn_away()
  save_unheard(tab, newer)
  tab.click("Think again")
  expect tab.is_visible("Monday night")
  wait(1s)
  tab.click("Think again")
  expect tab.texts(css(".tally")) == ["Felix has 3 parts"]
}

test "a tab that missed the change of year only catches up, whatever is pressed" {
  tab = open_monday()
  var newer = monday_with([])
  newer.read_year(:as_1968)
  save_unheard(tab, newer)
  expect note_says(tab, 1963)
  tab.click(each("Give to Felix: the one who cooked", "Read it as 1968", "Turn him away"))
  expect note_says(tab, 1968) and tab.count(css(".retold")) == 0
  expect tab.texts(css(".tally")) == ["Felix needs 3 parts"]
}

// In each of the newer weeks but the first, the same call would be allowed.
test "a choice in an out-of-date tab only brings it up to date" {
  var called = tuesday_night()
  called.ring(Call { part: :cooked, exchange: :took_boat })
  newer = [
    called,
    play_giving([felix_three], :evening(:wednesday)),
    play_giving([[:bowled, :drove, :cooked]], :evening(:tuesday)),
  ][each(0..3)]
  tab = open_week(tuesday_night())
  save_unheard(tab, newer)
  ring(tab, :drove, :danced)
  expect tab.count(css(".choice")) == 0 and tab.is_focused(css(".diary"))
  expect tab.screen() == open_week(newer).screen()
}

test "a tab that missed a change of call doesn't take the new one back" {
  tab = open_week(tuesday_night())
  ring(tab, :drove, :danced)
  var newer = tuesday_night()
  newer.ring(Call { part: :cooked, exchange: :took_boat })
  save_unheard(tab, newer)
  tab.click(each("Take back the call", "Think again", "Go to bed"))
  expect tab.has_text(css(".call"), "asked for the one who cooked")
}
