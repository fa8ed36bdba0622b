import test_tabs { BrowserTab, css }
import ../model { held_by, possible_calls }
import ../rules/people { Reading }
import ../rules/plays {
  felix_four, felix_three, play_at_random, play_giving, play_to, tuesday_night,
}
import ../rules/week { Day }
import ../steps {
  ask_for, call_news_shown, expect_in_plain_view, expect_reload_changes_nothing, opacity,
  open_monday, open_week, pass_until, press_parts, ring, slot_name, turn_away_button, welcome,
  welcome_button,
}
import ../words/manners { streak_name }

with test_tabs

test "a part can be asked for from its card" {
  tab = open_week(tuesday_night())
  tab.click("Characters")
  expect tab.count(css(".ask")) == 3 and tab.count(css("#character-felix .ask")) == 3
  ring(tab, :drove, :danced)
  expect tab.has_text(css("#character-ruth"), "the one who drove")
  expect tab.has_text(css("#character-felix"), "the one who danced") and tab.count(css(".ask")) == 0
}

test "in a random week, each night offers just the calls that can be made" {
  set_time_limit(120s)
  seed = each(0..24)
  today = Day.all[seed % 6]
  reading = if seed < 18 { Reading.as_1963 } else { :as_1968 }
  var week = play_at_random(u32(seed), :evening(today), calls: true, reading: reading)
  week.take_back_call()
  earlier = Day.all[..Int(today)].map(day => day.stranger)
  held = Part.all.filter(part => earlier.has(week.cast.holder(part)))
  open = held.filter(part => not possible_calls(week, part).is_empty())
  kept = held.filter(part => not open.has(part))

  tab = open_week(week)
  expect tab.count(css(".telephone")) == Int(not open.is_empty())
  expect tab.texts(css(".passage:has(.ask) .role")) == open.map(part => "{role(part)}")
  expect tab.texts(css(".passage:has(.excuse) .role")) == kept.map(part => "{role(part)}")
  expect tab.texts(css(".excuse"))
    == kept.map(part => "{week.cast.holder(part).called} can’t spare it")

  part = open.last() else return
  ask_for(tab, part)
  expect tab.texts(css(".choice")) == possible_calls(week, part).map(call => {
    it = call.exchange else return "Nothing in exchange"
    last = if it.sibling is :ruth | :josie { ", her last" } else { ", his last" }
    mark = if held_by(week, it.sibling) == [it] { last } else { "" }
    "{role(it)} {it.anecdote.year} {streak_name(it.streak)} from {it.sibling.called}{mark}"
  })
}

test "a call can be canceled, made and taken back by keyboard" {
  tab = open_week(tuesday_night())
  tab.resize(1280, 800)
  before = tab.screen()
  button = "Ask for it back: the one who broke the window"
  for cancel in ["escape", "enter"] {
    tab.press_in(button, "enter")
    expect tab.is_focused("Cancel")
    tab.press(cancel)
    expect tab.is_focused(button) and tab.screen() == before
  }

  for key in ["enter", "tab", "tab", "enter"] { tab.press(key) }
  expect tab.is_focused(css("#call")) and tab.texts(css("#part-not_picked .name")) == ["Felix"]
  tab.press("tab")
  expect tab.is_focused("Take back the call")
  tab.press("enter")
  expect tab.screen() == before
}

test "every choice can be reached, and then the call is in view, on a phone or a desk" {
  set_time_limit(120s)
  (width, height) = each((320, 568), (667, 375), (1024, 600), (1280, 800))
  tab = open_week(tuesday_night())
  tab.resize(width, height)
  ask_for(tab, :broke_window)
  expect not tab.overflows_horizontally(css("dialog"))
  for _ in 0..18 { tab.press("tab") }
  last = tab.bounding_box(css("li:last-child .choice:focus"))
  expect 0.0 <= last.x and last.x + last.width <= F64(width)
  expect 0.0 <= last.y and last.y + last.height <= F64(height)
  tab.click(css(".choice:focus"))
  expect_in_plain_view(tab, "#call", height)
  expect not tab.overflows_horizontally(css("html"))
}

test "the longest kind of call is read from its start, in a small window" {
  (width, height) = each((320, 568), (667, 320), (1024, 400))
  tab = open_week(play_to(:spare_chair, until: :evening(:thursday)))
  tab.resize(width, height)
  ring(tab, :took_boat, :danced)
  expect tab.count(css(".homecoming")) == 1
  expect_in_plain_view(tab, "#call .request", height)
}

test "when the strangers hold every part, only one with more than they asked for can spare any" {
  tab = open_week(play_to(:cuckoos, until: :evening(:saturday)))

  // Gus and Iris have more than they asked for, and Vera only came today.
  expect tab.count(css(".ask")) == 14 and tab.count(css(".excuse")) == 14
  expect tab.count(css(".telephone")) == 1
  ask_for(tab, :drove)
  expect tab.texts(css(".choice")) == ["Nothing in exchange"]
}

test "when nobody can spare anything, the diary offers no call" {
  // Vera has all that the others didn't ask for.
  given: List<List<Part>> = [
    [:held_baby, :commentated, :walked_out],
    [:measured_snow, :had_blankets, :wore_cosy, :not_told],
    [:bowled, :drove, :wrote_letter, :signed_forms, :read_notebook],
    [:not_picked, :saved_fish, :built_rocket, :crossed_ice, :found_comet, :danced],
    [:baby, :carried_home, :nursed_lamb, :sang, :fixed_fountain, :shaved_dad, :kept_spoonful],
    [
      :broke_window, :said_word, :climbed_tower, :left_gate, :left_behind, :lit_fuse, :ran_for_help,
      :not_woken, :gave_speech, :cooked, :took_boat,
    ],
  ]

  tab = open_week(play_giving(given, :evening(:saturday)))
  expect tab.count(css(".excuse")) == 25 and tab.count(css(".ask, .telephone")) == 0
}

test "random clicks at night never break the page" {
  set_time_limit(120s)
  open_week(play_to(:scapegoat, until: :evening(:wednesday))).run_random_steps(60)
}

fn welcome_next(tab: BrowserTab, parts: [Part]) {
  tab.click("Go to bed")
  welcome(tab, parts)
}

fn askable(tab: BrowserTab) -> List<Text> { tab.texts(css(".passage:has(.ask) .role")) }
fn roles(parts: [Part]) -> List<Text> { parts.map(part => "{role(part)}") }

fn has_room_in(tab: BrowserTab, stories: Int) -> Bool {
  tab.has_text(css(".forecast"), "There is room in {stories} stories.")
}

test "Felix gives up a part for nothing, and the call is taken back" {
  tab = open_monday()
  welcome(tab, felix_four)
  expect tab.count(css(".ask, .excuse, .telephone")) == 0
  expect tab.texts(css(".forecast"))
    == ["Somebody born in 1973 is coming tomorrow, and needs 4 parts. There is room in 11 stories."]
  pass_until(tab, :evening(:tuesday))
  night = tab.screen()
  expect askable(tab) == roles(felix_four) and has_room_in(tab, 9)
  expect tab.has_text(css(".telephone"), "I could make one call tonight")

  ring(tab, :drove, none)
  expect call_news_shown(tab) == [
    "Ruth becomes the responsible one, with 8 parts.",
    "Felix becomes the black sheep, with 3 parts.",
  ]
  expect tab.has_text(css("#call blockquote"), "Have it, have it.")
  expect tab.has_text(css("#part-drove"), "So Ruth drove, at 19") and has_room_in(tab, 10)
  expect tab.count(css(".ask, .excuse, .telephone, .homecoming")) == 0
  tab.click("Take back the call")
  expect tab.screen() == night
}

test "Felix takes an exchange in the same story, and nothing moves until it's chosen" {
  tab = open_monday()
  welcome(tab, felix_three)
  pass_until(tab, :evening(:tuesday))
  (night, saved) = (tab.screen(), tab.stored(:local, slot_name))
  ask_for(tab, :broke_window)
  offered = tab.texts(css(".choice .what"))
  expect offered.size == 18
  expect tab.texts(css(".choice")).first() == "the one who bowled 1971 daring from Ruth"
  expect ["Nothing in exchange", "the baby", "the one who walked out"].all(
    it => not offered.has(it)
  )
  if each(true, false) { tab.click("Cancel") } else { tab.reload() }
  expect tab.screen() == night and tab.stored(:local, slot_name) == saved

  ring(tab, :broke_window, :bowled)
  expect call_news_shown(tab) == [
    "Ruth becomes the responsible one, with 6 parts.",
    "Danny is still the black sheep, with 9 parts.",
    "Felix is still the responsible one, with 3 parts.",
  ]
}

test "Ruth comes back with one part, and has a seat on Sunday" {
  tab = open_monday()
  pass_until(tab, :morning(:wednesday))
  welcome(tab, Part.all.filter(part => part.sibling == :ruth))
  pass_until(tab, :evening(:thursday))
  expect tab.count(css(".empty-shoes")) == 1
  ring(tab, :took_boat, none)
  expect call_news_shown(tab) == [
    "Ruth comes back as the daredevil, with 1 part.",
    "Gus is still the responsible one, with 8 parts.",
  ]
  expect tab.has_text(css(".homecoming"), "Oh, Ruth")
  expect opacity(tab, "ruth") == "28%" and tab.count(css(".empty-shoes")) == 0
  tab.click("Characters")
  expect tab.texts(css("#character-ruth h3")) == ["Ruth, the daredevil"]
  pass_until(tab, :reunion)
  expect tab.count(css(".diner[data-person=ruth]")) == 1 and tab.count(css(".empty-chair")) == 0
  expect tab.texts(css(".chapter h2")) == ["More of Us, Much the Same"]
}

test "Kit comes back for nothing, and goes again when the call is taken back" {
  tab = open_monday()
  pass_until(tab, :morning(:tuesday))
  welcome(tab, Part.all.filter(part => part.sibling == :kit))
  pass_until(tab, :evening(:wednesday))
  ask_for(tab, :sang)
  expect tab.texts(css(".choice .what")) == [
    "Nothing in exchange", "the one who was left behind", "the one who ran for help",
    "the one who read the notebook", "the one who took the boat", "the one who kept a spoonful",
  ]

  tab.click("Nothing in exchange")
  expect tab.texts(css(".call blockquote"))[0].starts_with("For NOTHING?")
  expect tab.texts(css(".homecoming"))
    == ["The telephone rang again at once, and it was Kit, to ask how long you give an egg."]
  expect call_news_shown(tab)
    == ["Kit comes back as the clown, with 1 part.", "Nell is still the pet, with 8 parts."]
  (kit, shoes) = (css(".sitter[data-person=kit]"), css(".empty-shoes[data-person=kit]"))
  expect tab.count(kit) == 1 and tab.count(shoes) == 0
  tab.click("Take back the call")
  expect tab.count(kit) == 0 and tab.count(shoes) == 1
}

test "a call makes room for Iris, who then can't spare every part" {
  tab = open_monday()
  welcome(tab, [:saved_fish, :found_comet, :gave_speech])
  welcome_next(tab, [:baby, :carried_home, :left_behind, :not_woken])
  welcome_next(tab, [:bowled, :held_baby, :climbed_tower, :drove, :danced])
  expect has_room_in(tab, 5)
  expect askable(tab) == roles([
    :baby, :saved_fish, :carried_home, :left_behind, :found_comet, :not_woken, :gave_speech,
  ])
  welcome_news = tab.texts(css("#diary > .news li"))
  expect welcome_news.has("Ruth is still the responsible one, with 4 parts left.")

  ring(tab, :gave_speech, :cooked)
  expect has_room_in(tab, 6) and tab.texts(css("#diary > .news li")) == welcome_news
  expect call_news_shown(tab).first() == "Ruth is still the responsible one, with 3 parts."
  tab.click("Go to bed")
  expect tab.texts(css(".tally")) == ["Iris needs 6 parts"]
  welcome(tab, [:broke_window, :said_word, :left_gate, :lit_fuse, :crossed_ice, :gave_speech])
  pass_until(tab, :evening(:friday))
  expect tab.texts(css("#part-said_word .excuse, #part-gave_speech .excuse"))
    == ["Iris can’t spare it", "Iris can’t spare it"]
  ask_for(tab, :broke_window)
  expect tab.texts(css(".choice .what")) == ["the one who wasn’t picked"]
  tab.click(css(".choice"))
  expect tab.has_text(css("#call blockquote"), "another day. — Iris")
}

test "an exchange on the last night takes Ruth's last part" {
  tab = open_with_ruth_fading()
  pass_until(tab, :evening(:saturday))
  expect tab.is_visible("Saturday night") and tab.count(css(".forecast")) == 0
  ring(tab, :lit_fuse, :took_boat)
  expect call_news_shown(tab) == [
    "Ruth vanishes.",
    "Danny is still the soft heart, with 7 parts.",
    "Felix is still the black sheep, with 3 parts.",
  ]
  tab.click("Go to bed")
  expect tab.texts(css(".chapter h2")) == ["One Place Too Many"]
  expect tab.count(css(".ask, .excuse, .telephone, #call")) == 0
}

// Ruth has only the boat left, on Wednesday night.
fn open_with_ruth_fading() -> BrowserTab {
  tab = open_monday()
  welcome(tab, [:broke_window, :left_gate, :lit_fuse])
  pass_until(tab, :evening(:tuesday))
  welcome_next(tab, Part.all.filter(part => part.sibling == :ruth and part != :took_boat))
  tab
}

fn marked_as_last(tab: BrowserTab) -> List<Text> {
  tab.texts(css(".choice")).filter(choice => choice.contains(" last"))
}

test "a choice says that it's Ruth's last part, even if she would get another back" {
  tab = open_with_ruth_fading()
  ask_for(tab, :lit_fuse)
  boat = "the one who took the boat 1999 daring from Ruth, her last"
  expect tab.count(css(".choice")) == 11 and marked_as_last(tab) == [boat]
  tab.click("Cancel")
  pass_until(tab, :evening(:thursday))
  ask_for(tab, :drove)
  expect marked_as_last(tab) == [boat]
}

test "on a desk, the choices' years, kinds and holders are in three columns" {
  set_time_limit(120s)
  tab = open_with_ruth_fading()
  ask_for(tab, :lit_fuse)
  for width in [1280, 901, 601] {
    tab.resize(width, 800)
    for column in [".year", ".streak", ".holder"] {
      boxes = tab.bounding_boxes(css(".choice {column}"))
      expect boxes.size == 11 and boxes.all(box => box.x == boxes[0].x)

      // Even "from Ruth, her last" takes one line.
      expect boxes.all(box => box.height == boxes[0].height)
    }

    expect not tab.overflows_horizontally(css("dialog"))
  }
}

test "a choice says that it's Kit's last part, and not when he has two" {
  kept = each<List<Part>>([:wore_cosy], [:baby, :wore_cosy])
  nell = Part.all.filter(part => part.sibling == :kit and not kept.has(part))
  tab = open_week(play_giving([felix_three, nell], :evening(:tuesday)))
  ask_for(tab, :cooked)
  mark = if kept.size == 1 { ", his last" } else { "" }
  expect tab.texts(css(".choice")).has("the one who wore the tea cosy 1992 mischief from Kit{mark}")
}

test "three calls free Felix for the title's ending, with a reload after every step" {
  set_time_limit(120s)
  nell: List<Part> = [
    :baby, :carried_home, :measured_snow, :built_rocket, :ran_for_help, :fixed_fountain, :not_told,
    :read_notebook,
  ]
  vera: List<Part> = [
    :broke_window, :said_word, :left_gate, :left_behind, :wrote_letter, :gave_speech, :cooked,
    :signed_forms, :not_woken,
  ]
  days: List<(List<Part>, Call?)> = [
    (felix_three, none),
    (nell, Call { part: :drove, exchange: :held_baby }),
    ([], Call { part: :cooked, exchange: :crossed_ice }),
    ([], Call { part: :broke_window, exchange: :took_boat }),
    ([], none),
    (vera, none),
  ]

  tab = open_monday()
  for (parts, call) in days {
    for part in parts {
      press_parts(tab, [part])
      expect_reload_changes_nothing(tab)
    }

    tab.click(css(if parts.is_empty() { turn_away_button } else { welcome_button }))
    expect_reload_changes_nothing(tab)
    if call is some(it) { ring(tab, it.part, it.exchange) }
    expect_reload_changes_nothing(tab)
    tab.click("Go to bed")
    expect_reload_changes_nothing(tab)
  }

  expect tab.texts(css("#guest-felix h3")) == ["Felix, the daredevil"]
  expect tab.texts(css(".chapter h2")) == ["Room in the Photograph"]
}
