import test_tabs { BrowserTab, css, open_tab }
import ../model { possible_calls }
import ../rules/plays { play_at_random, play_night, play_to }
import ../rules/week { Day, Week }
import ../steps { ask_for, expect_in_plain_view, open_week, ring, save_unheard }
import ../words/manners { streak_name }

with test_tabs

fn tuesday_night() -> Week { play_night(:tuesday, [[:broke_window, :drove, :cooked]]) }

test "a part can be asked for from its card" {
  tab = open_week(tuesday_night())
  tab.click("Characters")
  expect tab.count(css(".ask")) == 3 and tab.count(css("#character-felix .ask")) == 3
  ring(tab, :drove, :danced)
  expect tab.has_text(css("#character-ruth"), "the one who drove")
  expect tab.has_text(css("#character-felix"), "the one who danced") and tab.count(css(".ask")) == 0
}

test "in a random week, each night offers just the calls that can be made" {
  set_time_limit(120s)
  seed = each(0..18)
  today = Day.all[seed % 6]
  var week = play_at_random(u32(seed), :evening(today), calls: true)
  week.take_back_call()
  earlier = Day.all[..Int(today)].map(day => day.stranger)
  held = Part.all.filter(part => earlier.has(week.cast.holder(part)))
  open = held.filter(part => not possible_calls(week, part).is_empty())
  kept = held.filter(part => not open.has(part))

  tab = open_week(week)
  expect tab.count(css(".telephone")) == Int(not open.is_empty())
  expect tab.texts(css(".passage:has(.ask) .role")) == open.map(part => "{role(part)}")
  expect tab.texts(css(".passage:has(.excuse) .role")) == kept.map(part => "{role(part)}")
  expect tab.texts(css(".excuse"))
    == kept.map(part => "{week.cast.holder(part).called} can’t spare it")

  part = open.last() else return
  ask_for(tab, part)
  expect tab.texts(css(".choice")) == possible_calls(week, part).map(call => {
    it = call.exchange else return "Nothing in exchange"
    "{role(it)} {it.anecdote.year} {streak_name(it.streak)} from {it.sibling.called}"
  })
}

test "a call can be canceled, made and taken back by keyboard" {
  tab = open_week(tuesday_night())
  tab.resize(1280, 800)
  before = tab.screen()
  button = "Ask for it back: the one who broke the window"
  for cancel in ["escape", "enter"] {
    tab.press_in(button, "enter")
    expect tab.is_focused("Cancel")
    tab.press(cancel)
    expect tab.is_focused(button) and tab.screen() == before
  }

  for key in ["enter", "tab", "tab", "enter"] { tab.press(key) }
  expect tab.is_focused(css("#call")) and tab.texts(css("#part-not_picked .name")) == ["Felix"]
  tab.press("tab")
  expect tab.is_focused("Take back the call")
  tab.press("enter")
  expect tab.screen() == before
}

test "every choice can be reached, and then the call is in view, on a phone or a desk" {
  set_time_limit(120s)
  (width, height) = each((320, 568), (667, 375), (1024, 600), (1280, 800))
  tab = open_week(tuesday_night())
  tab.resize(width, height)
  ask_for(tab, :broke_window)
  expect not tab.overflows_horizontally(css("dialog"))
  for _ in 0..18 { tab.press("tab") }
  last = tab.bounding_box(css("li:last-child .choice:focus"))
  expect 0.0 <= last.x and last.x + last.width <= F64(width)
  expect 0.0 <= last.y and last.y + last.height <= F64(height)
  tab.click(css(".choice:focus"))
  expect_in_plain_view(tab, "#call", height)
  expect not tab.overflows_horizontally(css("html"))
}

test "the longest kind of call is read from its start, in a small window" {
  (width, height) = each((320, 568), (667, 320), (1024, 400))
  tab = open_week(play_to(:spare_chair, until: :evening(:thursday)))
  tab.resize(width, height)
  ring(tab, :took_boat, :danced)
  expect tab.count(css(".homecoming")) == 1
  expect_in_plain_view(tab, "#call .request", height)
}

test "a double click opens the choices, and neither picks one nor cancels" {
  (width, height) = each((360, 640), (1280, 800))
  tab = open_week(tuesday_night())
  tab.resize(width, height)
  tab.double_click("Ask for it back: the one who drove")
  for button in [css("dialog header button"), css("li:first-child .choice")] {
    tab.fire_event(button, "click", detail: "2")
  }

  expect tab.is_visible("Ring Felix") and tab.count(css("#call")) == 0
  tab.click("Cancel")
  tab.fire_event("Ask for it back: the one who drove", "click", detail: "2")
  expect not tab.is_visible("Ring Felix")
}

test "a call shows in another tab, and closes the choices there for good" {
  tab = open_week(tuesday_night())
  other = open_tab("/")
  before = tab.screen()
  ask_for(other, :cooked)
  ring(tab, :drove, :danced)
  expect other.count(css("#call")) == 1 and other.screen() == tab.screen()
  tab.click("Take back the call")
  expect other.screen() == before
}

// In each of the newer weeks but the first, the same call would be allowed.
test "a choice in an out-of-date tab only brings it up to date" {
  var called = tuesday_night()
  called.ring(Call { part: :cooked, exchange: :took_boat })
  newer = [
    called,
    play_night(:wednesday, [[:broke_window, :drove, :cooked]]),
    play_night(:tuesday, [[:bowled, :drove, :cooked]]),
  ][each(0..3)]
  tab = open_week(tuesday_night())
  save_unheard(tab, newer)
  ring(tab, :drove, :danced)
  expect tab.count(css(".choice")) == 0 and tab.is_focused(css("#diary"))
  expect tab.screen() == open_week(newer).screen()
}

test "a tab that missed a change of call doesn't take the new one back" {
  tab = open_week(tuesday_night())
  ring(tab, :drove, :danced)
  var newer = tuesday_night()
  newer.ring(Call { part: :cooked, exchange: :took_boat })
  save_unheard(tab, newer)
  tab.click(each("Take back the call", "Think again", "Go to bed"))
  expect tab.has_text(css("#call"), "asked for the one who cooked")
}

test "starting over forgets every call" {
  tab = open_week(tuesday_night())
  ring(tab, :drove, :danced)
  tab.click("Go to bed")
  tab.click("Turn him away")
  ring(tab, :cooked, :took_boat)
  tab.click("Start over")
  tab.click("Start the week over")
  expect tab.screen() == open_week(Week()).screen()
}
