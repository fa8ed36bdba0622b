// The night's buttons, and the choices that they open. What a call then does is tested in
// tests/call_outcomes.tests.
import test_tabs { BrowserTab, css }
import ../model { held_by, possible_calls }
import ../rules/calendar { Day }
import ../rules/people { Reading }
import ../rules/plays { felix_three, play_at_random, play_giving, play_to, tuesday_night }
import ../steps {
  ask_for, expect_in_plain_view, open_week, open_with_ruth_fading, pass_until, ring,
}
import ../words/manners { streak_name }

with test_tabs

test "a part can be asked for from its card" {
  tab = open_week(tuesday_night())
  tab.click("Characters")
  expect tab.count(css(".ask")) == 3 and tab.count(css("#character-felix .ask")) == 3
  ring(tab, :drove, :danced)
  expect tab.has_text(css("#character-ruth"), "the one who drove")
  expect tab.has_text(css("#character-felix"), "the one who danced") and tab.count(css(".ask")) == 0
}

test "in a random week, each night offers just the calls that can be made" {
  set_time_limit(120s)
  seed = each(0..24)
  today = Day.all[seed % 6]
  reading = if seed < 18 { Reading.as_1963 } else { :as_1968 }
  var week = play_at_random(u32(seed), :evening(today), calls: true, reading: reading)
  week.take_back_call()
  earlier = Day.all[..Int(today)].map(day => day.stranger)
  held = Part.all.filter(part => earlier.has(week.cast.holder(part)))
  open = held.filter(part => not possible_calls(week, part).is_empty())
  kept = held.filter(part => not open.has(part))

  tab = open_week(week)
  expect tab.count(css(".telephone")) == Int(not open.is_empty())
  expect tab.texts(css(".passage:has(.ask) .role")) == open.map(part => "{role(part)}")
  expect tab.texts(css(".passage:has(.excuse) .role")) == kept.map(part => "{role(part)}")
  expect tab.texts(css(".excuse"))
    == kept.map(part => "{week.cast.holder(part).called} can’t spare it")

  part = open.last() else return
  ask_for(tab, part)
  expect tab.texts(css(".choice")) == possible_calls(week, part).map(call => {
    it = call.exchange else return "Nothing in exchange"
    last = if it.sibling is :ruth | :josie { ", her last" } else { ", his last" }
    mark = if held_by(week, it.sibling) == [it] { last } else { "" }
    "{role(it)} {it.anecdote.year} {streak_name(it.streak)} from {it.sibling.called}{mark}"
  })
}

test "a call can be canceled, made and taken back by keyboard" {
  tab = open_week(tuesday_night())
  tab.resize(1280, 800)
  before = tab.screen()
  button = "Ask for it back: the one who broke the window"
  for cancel in ["escape", "enter"] {
    tab.press_in(button, "enter")
    expect tab.is_focused("Cancel")
    tab.press(cancel)
    expect tab.is_focused(button) and tab.screen() == before
  }

  for key in ["enter", "tab", "tab", "enter"] { tab.press(key) }
  expect tab.is_focused(css(".call")) and tab.texts(css("#part-not_picked .name")) == ["Felix"]
  tab.press("tab")
  expect tab.is_focused("Take back the call")
  tab.press("enter")
  expect tab.screen() == before
}

test "every choice can be reached, and then the call is in view, on a phone or a desk" {
  set_time_limit(120s)
  (width, height) = each((320, 568), (667, 375), (1024, 600), (1280, 800))
  tab = open_week(tuesday_night())
  tab.resize(width, height)
  ask_for(tab, :broke_window)
  expect not tab.overflows_horizontally(css("dialog"))
  for _ in 0..18 { tab.press("tab") }
  last = tab.bounding_box(css("li:last-child .choice:focus"))
  expect 0.0 <= last.x and last.x + last.width <= F64(width)
  expect 0.0 <= last.y and last.y + last.height <= F64(height)
  tab.click(css(".choice:focus"))
  expect_in_plain_view(tab, ".call", height)
  expect not tab.overflows_horizontally(css("html"))
}

test "the longest kind of call is read from its start, in a small window" {
  (width, height) = each((320, 568), (667, 320), (1024, 400))
  tab = open_week(play_to(:spare_chair, until: :evening(:thursday)))
  tab.resize(width, height)
  ring(tab, :took_boat, :danced)
  expect tab.count(css(".homecoming")) == 1
  expect_in_plain_view(tab, ".call .request", height)
}

test "when the strangers hold every part, only one with more than they asked for can spare any" {
  tab = open_week(play_to(:cuckoos, until: :evening(:saturday)))

  // Gus and Iris have more than they asked for, and Vera only came today.
  expect tab.count(css(".ask")) == 14 and tab.count(css(".excuse")) == 14
  expect tab.count(css(".telephone")) == 1
  ask_for(tab, :drove)
  expect tab.texts(css(".choice")) == ["Nothing in exchange"]
}

test "when nobody can spare anything, the diary offers no call" {
  // Vera has all that the others didn't ask for.
  given: List<List<Part>> = [
    [:held_baby, :commentated, :walked_out],
    [:measured_snow, :had_blankets, :wore_cosy, :not_told],
    [:bowled, :drove, :wrote_letter, :signed_forms, :read_notebook],
    [:not_picked, :saved_fish, :built_rocket, :crossed_ice, :found_comet, :danced],
    [:baby, :carried_home, :nursed_lamb, :sang, :fixed_fountain, :shaved_dad, :kept_spoonful],
    [
      :broke_window, :said_word, :climbed_tower, :left_gate, :left_behind, :lit_fuse, :ran_for_help,
      :not_woken, :gave_speech, :cooked, :took_boat,
    ],
  ]

  tab = open_week(play_giving(given, :evening(:saturday)))
  expect tab.count(css(".excuse")) == 25 and tab.count(css(".ask, .telephone")) == 0
}

fn marked_as_last(tab: BrowserTab) -> List<Text> {
  tab.texts(css(".choice")).filter(choice => choice.contains(" last"))
}

test "a choice says that it's Ruth's last part, even if she would get another back" {
  tab = open_with_ruth_fading()
  ask_for(tab, :lit_fuse)
  boat = "the one who took the boat 1999 daring from Ruth, her last"
  expect tab.count(css(".choice")) == 11 and marked_as_last(tab) == [boat]
  tab.click("Cancel")
  pass_until(tab, :evening(:thursday))
  ask_for(tab, :drove)
  expect marked_as_last(tab) == [boat]
}

test "on a desk, the choices' years, kinds and holders are in three columns" {
  set_time_limit(120s)
  tab = open_with_ruth_fading()
  ask_for(tab, :lit_fuse)
  for width in [1280, 901, 601] {
    tab.resize(width, 800)
    for column in [".year", ".streak", ".holder"] {
      boxes = tab.bounding_boxes(css(".choice {column}"))
      expect boxes.size == 11 and boxes.all(box => box.x == boxes[0].x)

      // Even "from Ruth, her last" takes one line.
      expect boxes.all(box => box.height == boxes[0].height)
    }

    expect not tab.overflows_horizontally(css("dialog"))
  }
}

test "a choice says that it's Kit's last part, and not when he has two" {
  kept = each<List<Part>>([:wore_cosy], [:baby, :wore_cosy])
  nell = Part.all.filter(part => part.sibling == :kit and not kept.has(part))
  tab = open_week(play_giving([felix_three, nell], :evening(:tuesday)))
  ask_for(tab, :cooked)
  mark = if kept.size == 1 { ", his last" } else { "" }
  expect tab.texts(css(".choice")).has("the one who wore the tea cosy 1992 mischief from Kit{mark}")
}
