// What a call does to the diary, the pictures and the rest of the week, played by the page's own
// buttons.
import test_tabs { BrowserTab, css }
import ../rules/call { Call }
import ../rules/parts { Part }
import ../rules/plays { felix_four, felix_three, play_giving }
import ../steps {
  ask_for, call_news_shown, expect_reload_changes_nothing, opacity, open_monday, open_week,
  open_with_ruth_fading, pass_until, press_parts, ring, slot_name, turn_away_button, welcome,
  welcome_button, welcome_next,
}
import ../words/anecdotes { role }

with test_tabs

fn askable(tab: BrowserTab) -> List<Text> { tab.texts(css(".passage:has(.ask) .role")) }
fn roles(parts: [Part]) -> List<Text> { parts.map(part => "{role(part)}") }

fn has_room_in(tab: BrowserTab, stories: Int) -> Bool {
  tab.has_text(css(".forecast"), "There is room in {stories} stories.")
}

test "the diary tells of the call after the welcome, until you take it back" {
  var week = play_giving([felix_three, [:baby, :sang, :not_woken, :took_boat]], :evening(:tuesday))
  before = open_week(week).screen()
  week.ring(Call { part: :drove, exchange: :danced })
  tab = open_week(week)
  expect tab.texts(css(".call p, .call blockquote")) == [
    "I rang Felix, and asked for the one who drove. I offered him the one who danced with Aunt Vi.",
    "A swap? Go on, then. I’d only just got that one to fit, but no harm done. — Felix",
  ]
  expect tab.texts(css(".diary li")) == [
    "Ruth becomes the responsible one, with 6 parts left.",
    "Josie is still the forgotten one, with 8 parts left.",
    "Kit is still the pet, with 7 parts left.",
    "Nell becomes the forgotten one.",
    "Ruth is still the responsible one, with 7 parts.",
    "Danny is still the black sheep, with 7 parts.",
    "Felix is still the responsible one, with 3 parts.",
  ]
  tab.click("Take back the call")
  expect tab.screen() == before and tab.is_focused(css(".diary"))
}

test "Felix gives up a part for nothing, and the call is taken back" {
  tab = open_monday()
  welcome(tab, felix_four)
  expect tab.count(css(".ask, .excuse, .telephone")) == 0
  expect tab.texts(css(".forecast"))
    == ["Somebody born in 1973 is coming tomorrow, and needs 4 parts. There is room in 11 stories."]
  pass_until(tab, :evening(:tuesday))
  night = tab.screen()
  expect askable(tab) == roles(felix_four) and has_room_in(tab, 9)
  expect tab.has_text(css(".telephone"), "I could make one call tonight")

  ring(tab, :drove, none)
  expect call_news_shown(tab) == [
    "Ruth becomes the responsible one, with 8 parts.",
    "Felix becomes the black sheep, with 3 parts.",
  ]
  expect tab.has_text(css(".call blockquote"), "Have it, have it.")
  expect tab.has_text(css("#part-drove"), "So Ruth drove, at 19") and has_room_in(tab, 10)
  expect tab.count(css(".ask, .excuse, .telephone, .homecoming")) == 0
  tab.click("Take back the call")
  expect tab.screen() == night
}

test "Felix takes an exchange in the same story, and nothing moves until it's chosen" {
  tab = open_monday()
  welcome(tab, felix_three)
  pass_until(tab, :evening(:tuesday))
  (night, saved) = (tab.screen(), tab.stored(:local, slot_name))
  ask_for(tab, :broke_window)
  offered = tab.texts(css(".choice .what"))
  expect offered.size == 18
  expect tab.texts(css(".choice")).first() == "the one who bowled 1971 daring from Ruth"
  expect ["Nothing in exchange", "the baby", "the one who walked out"].all(
    it => not offered.has(it)
  )
  if each(true, false) { tab.click("Cancel") } else { tab.reload() }
  expect tab.screen() == night and tab.stored(:local, slot_name) == saved

  ring(tab, :broke_window, :bowled)
  expect call_news_shown(tab) == [
    "Ruth becomes the responsible one, with 6 parts.",
    "Danny is still the black sheep, with 9 parts.",
    "Felix is still the responsible one, with 3 parts.",
  ]
}

test "Ruth comes back with one part, and has a seat on Sunday" {
  tab = open_monday()
  pass_until(tab, :morning(:wednesday))
  welcome(tab, Part.all.filter(part => part.sibling == :ruth))
  pass_until(tab, :evening(:thursday))
  expect tab.count(css(".empty-shoes")) == 1
  ring(tab, :took_boat, none)
  expect call_news_shown(tab) == [
    "Ruth comes back as the daredevil, with 1 part.",
    "Gus is still the responsible one, with 8 parts.",
  ]
  expect tab.has_text(css(".homecoming"), "Oh, Ruth")
  expect opacity(tab, "ruth") == "28%" and tab.count(css(".empty-shoes")) == 0
  tab.click("Characters")
  expect tab.texts(css("#character-ruth h3")) == ["Ruth, the daredevil"]
  pass_until(tab, :reunion)
  expect tab.count(css(".diner[data-person=ruth]")) == 1 and tab.count(css(".empty-chair")) == 0
  expect tab.texts(css(".chapter h2")) == ["More of Us, Much the Same"]
}

test "Kit comes back for nothing, and goes again when the call is taken back" {
  tab = open_monday()
  pass_until(tab, :morning(:tuesday))
  welcome(tab, Part.all.filter(part => part.sibling == :kit))
  pass_until(tab, :evening(:wednesday))
  ask_for(tab, :sang)
  expect tab.texts(css(".choice .what")) == [
    "Nothing in exchange", "the one who was left behind", "the one who ran for help",
    "the one who read the notebook", "the one who took the boat", "the one who kept a spoonful",
  ]

  tab.click("Nothing in exchange")
  expect tab.texts(css(".call blockquote"))[0].starts_with("For NOTHING?")
  expect tab.texts(css(".homecoming"))
    == ["The telephone rang again at once, and it was Kit, to ask how long you give an egg."]
  expect call_news_shown(tab)
    == ["Kit comes back as the clown, with 1 part.", "Nell is still the pet, with 8 parts."]
  (kit, shoes) = (css(".sitter[data-person=kit]"), css(".empty-shoes[data-person=kit]"))
  expect tab.count(kit) == 1 and tab.count(shoes) == 0
  tab.click("Take back the call")
  expect tab.count(kit) == 0 and tab.count(shoes) == 1
}

test "a call makes room for Iris, who then can't spare every part" {
  tab = open_monday()
  welcome(tab, [:saved_fish, :found_comet, :gave_speech])
  welcome_next(tab, [:baby, :carried_home, :left_behind, :not_woken])
  welcome_next(tab, [:bowled, :held_baby, :climbed_tower, :drove, :danced])
  expect has_room_in(tab, 5)
  expect askable(tab) == roles([
    :baby, :saved_fish, :carried_home, :left_behind, :found_comet, :not_woken, :gave_speech,
  ])
  welcome_news = tab.texts(css(".diary > .news li"))
  expect welcome_news.has("Ruth is still the responsible one, with 4 parts left.")

  ring(tab, :gave_speech, :cooked)
  expect has_room_in(tab, 6) and tab.texts(css(".diary > .news li")) == welcome_news
  expect call_news_shown(tab).first() == "Ruth is still the responsible one, with 3 parts."
  tab.click("Go to bed")
  expect tab.texts(css(".tally")) == ["Iris needs 6 parts"]
  welcome(tab, [:broke_window, :said_word, :left_gate, :lit_fuse, :crossed_ice, :gave_speech])
  pass_until(tab, :evening(:friday))
  expect tab.texts(css("#part-said_word .excuse, #part-gave_speech .excuse"))
    == ["Iris can’t spare it", "Iris can’t spare it"]
  ask_for(tab, :broke_window)
  expect tab.texts(css(".choice .what")) == ["the one who wasn’t picked"]
  tab.click(css(".choice"))
  expect tab.has_text(css(".call blockquote"), "another day. — Iris")
}

test "an exchange on the last night takes Ruth's last part" {
  tab = open_with_ruth_fading()
  pass_until(tab, :evening(:saturday))
  expect tab.is_visible("Saturday night") and tab.count(css(".forecast")) == 0
  ring(tab, :lit_fuse, :took_boat)
  expect call_news_shown(tab) == [
    "Ruth vanishes.",
    "Danny is still the soft heart, with 7 parts.",
    "Felix is still the black sheep, with 3 parts.",
  ]
  tab.click("Go to bed")
  expect tab.texts(css(".chapter h2")) == ["One Place Too Many"]
  expect tab.count(css(".ask, .excuse, .telephone, .call")) == 0
}

test "three calls free Felix for the title's ending, with a reload after every step" {
  set_time_limit(120s)
  nell: List<Part> = [
    :baby, :carried_home, :measured_snow, :built_rocket, :ran_for_help, :fixed_fountain, :not_told,
    :read_notebook,
  ]
  vera: List<Part> = [
    :broke_window, :said_word, :left_gate, :left_behind, :wrote_letter, :gave_speech, :cooked,
    :signed_forms, :not_woken,
  ]
  days: List<(List<Part>, Call?)> = [
    (felix_three, none),
    (nell, Call { part: :drove, exchange: :held_baby }),
    ([], Call { part: :cooked, exchange: :crossed_ice }),
    ([], Call { part: :broke_window, exchange: :took_boat }),
    ([], none),
    (vera, none),
  ]

  tab = open_monday()
  for (parts, call) in days {
    for part in parts {
      press_parts(tab, [part])
      expect_reload_changes_nothing(tab)
    }

    tab.click(css(if parts.is_empty() { turn_away_button } else { welcome_button }))
    expect_reload_changes_nothing(tab)
    if call is some(it) { ring(tab, it.part, it.exchange) }
    expect_reload_changes_nothing(tab)
    tab.click("Go to bed")
    expect_reload_changes_nothing(tab)
  }

  expect tab.texts(css("#guest-felix h3")) == ["Felix, the daredevil"]
  expect tab.texts(css(".chapter h2")) == ["Room in the Photograph"]
}
