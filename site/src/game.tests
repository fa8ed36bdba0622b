import json
import test_tabs { css, open_tab, role, wait }
import ./rules/plays { play_at_random, play_to }
import ./rules/week { Day, Hour }
import ./steps {
  open_monday, open_save, open_week, pass_until, play_week, press_parts, save_unheard, slot_name,
  turn_away_button, welcome_button,
}

with test_tabs

test "a half-made offer survives a reload, and shows in another tab" {
  tab = open_monday()
  other = open_tab("/")
  press_parts(tab, [:drove])
  press_parts(other, [:cooked])
  tab.reload()
  expect tab.texts(css(".tally")) == ["Felix needs 1 more"]
  other.click("Turn him away")
  expect tab.is_visible("There never was any Felix")
}

test "an offer that's refused in one tab comes back in another" {
  tab = open_monday()
  other = open_tab("/")
  press_parts(tab, [:drove, :cooked])
  tab.click("Turn him away")
  other.click("Think again")
  expect other.texts(css(".retold .role")) == ["the one who drove", "the one who cooked"]
  expect tab.screen() == other.screen()
}

test "a tab that missed a change to the refused offer doesn't bring back the old one" {
  tab = open_monday()
  press_parts(tab, [:cooked])
  tab.click("Turn him away")
  var newer = play_to(:much_the_same, until: :morning(:monday))
  newer.turn_away()
  save_unheard(tab, newer)
  tab.click("Think again")
  expect tab.is_visible("Monday night")
  wait(1s)
  tab.click("Think again")
  expect tab.texts(css(".tally")) == ["Felix has 3 parts"]
}

test "going to bed in a tab that's still on Monday doesn't make Thursday's answer final" {
  tab = open_monday()
  tab.click("Turn him away")
  save_unheard(tab, play_at_random(3, :evening(:thursday)))
  expect tab.is_visible("Monday night")
  tab.click("Go to bed")
  expect tab.texts(css("#diary .eyebrow")) == ["Thursday night"]
}

test "a press in an out-of-date tab changes nothing, and brings the tab up to date" {
  set_time_limit(120s)
  (shown, button) = each(
    (Hour.prologue, ".diary .primary"),
    (Hour.morning(:monday), "#part-drove button"),
    (Hour.morning(:monday), ".diary button"),
    (Hour.morning(:monday), turn_away_button),
    (Hour.morning(:monday), welcome_button),
    (Hour.evening(:monday), ".diary .primary"),
    (Hour.evening(:monday), ".diary button:not(.primary)"),
    (Hour.reunion, ".endings button"),
  )

  // The saved week may be at the very same hour, with other gifts.
  day = each(Day.monday, :saturday)
  newer = play_at_random(3, each(Hour.morning(day), :evening(day)))
  tab = open_week(play_to(:much_the_same, until: shown))
  save_unheard(tab, newer)
  tab.click(css(button))
  expect json.decode<Progress>(tab.stored(:local, slot_name) else "").week() == newer
  expect tab.screen() == open_tab("/").screen()
}

// Whatever was under the first click, the player never chose this button.
test "the second half of a double click changes nothing, whichever button it lands on" {
  set_time_limit(120s)
  shown = each(Hour.prologue, :morning(:monday), :evening(:monday), :reunion)
  tab = open_week(play_to(:much_the_same, until: shown))
  saved = tab.stored(:local, slot_name)
  buttons = css("main :is(.mantel, .sheaf, .answer) button")
  labels = tab.texts(buttons).filter(label => tab.count(role(:button, label)) == 1)
  gifts = tab.texts(css(".passage:has(.gift) .role")).map(it => css("button[aria-label$=': {it}']"))
  expect labels.size + gifts.size == tab.count(buttons) and not labels.is_empty()
  for button in labels + gifts {
    tab.fire_event(button, "click", detail: "2")
    expect tab.stored(:local, slot_name) == saved
  }
}

test "a save that was edited by hand can't break the rules" {
  tab = open_monday()
  press_parts(tab, [:drove])
  saved = tab.stored(:local, slot_name) else ""

  // These make Felix the baby at ten, bring Gus early, welcome Felix too cheaply, and garble it.
  (from, to) = each(("drove", "baby"), ("felix", "gus"), ("morning", "evening"), (":", ""))
  expect saved.contains(from) and tab.count(css(".retold")) == 1
  tab.store(:local, slot_name, saved.replace(from, to))
  tab.reload()
  expect tab.count(css(".passage")) == 36 and tab.count(css(".retold")) == 0
}

test "you're told when your week and endings couldn't be read" {
  tab = open_save(`{"record":{"hour":"reunion"},"endings":["cuckoos","from_a_later_version"]}`)
  expect tab.has_text(role(:alert), "couldn’t be read")
}

test "a damaged save is never lost without a copy, and you're told if it can't be read" {
  set_time_limit(120s)
  whole = `{"record":{"hour":{"evening":"friday"},"gifts":[]},"endings":["cuckoos"]}`
  at = each(0..=whole.size / 6) * 6
  is_cut = each(true, false)
  text = if is_cut { "{whole[..at]}" } else { "{whole[..at]} {whole[at..]}" }
  is_intact = not is_cut and whole[..at].count(`"`) % 2 == 0

  // A field with a damaged name is skipped, as a later version's extra field would be.
  is_renamed = not is_cut
    and ["record", "hour", "gifts", "endings"].any(it => not text.contains(`"` + it + `"`))

  tab = open_save(text)
  is_unreadable = not is_intact and not is_renamed
  expect tab.count(role(:alert), showing: "couldn’t be read") == if is_unreadable { 1 } else { 0 }
  if is_intact {
    expect tab.is_visible("Friday night")
    return
  }

  tab.click("Go to bed")
  backup = if is_renamed { "{slot_name}.replaced" } else { "{slot_name}.unread" }
  expect tab.count(role(:alert)) == 0 and tab.stored(:local, backup) == text
}

test "a first visit has nothing to apologise for" { expect open_tab("/").count(role(:alert)) == 0 }

test "the week can still be played when nothing can be saved" {
  tab = open_tab("/")
  tab.set_storage_full(true)
  play_week(tab, :much_the_same)
  expect tab.texts(css(".chapter h2")) == ["More of Us, Much the Same"]
}

test "a tab that can no longer save isn't taken for an out-of-date one" {
  tab = open_monday()
  tab.set_storage_full(true)
  press_parts(tab, [:drove, :cooked, :bowled])
  tab.click("Welcome Felix")
  tab.click("Go to bed")
  expect tab.is_visible("Tuesday morning") and tab.count(css(".retold")) == 3
  expect tab.has_text(role(:alert), "couldn't be saved")
}

test "starting over asks first" {
  tab = open_monday()
  press_parts(tab, [:drove])
  tab.click("Start over")
  tab.press("escape")
  expect tab.count(css(".retold")) == 1
  tab.click("Start over")
  tab.click("Start the week over")
  expect tab.count(css(".retold")) == 0 and tab.is_disabled("Start over")
}

test "starting over keeps the endings that you've found" {
  tab = open_save(`{"record":{"hour":{"morning":"friday"}},"endings":["cuckoos"]}`)
  tab.click("Start over")
  tab.click("Start the week over")
  play_week(tab, :as_it_was)
  expect tab.texts(css(".found")) == ["Just As It Was", "A Lovely Family"]
}

test "endings are collected across weeks, once each" {
  tab = open_tab("/")
  play_week(tab, :as_it_was)
  tab.click("Live the week again")
  play_week(tab, :scapegoat)
  expect tab.texts(css(".masthead del")) == ["Gus", "Iris", "Otto", "Vera"]
  tab.click("Live the week again")
  play_week(tab, :as_it_was)
  expect tab.is_visible("You’ve found 2 of 6 endings")
  expect tab.texts(css(".found")) == ["Just As It Was", "Somebody Has to Be the One"]
}

test "an ending that a save lists three times counts once" {
  tab = open_save(`{"record":{"hour":"reunion"},"endings":["as_it_was","as_it_was","as_it_was"]}`)
  expect tab.texts(css(".endings h2")) == ["You’ve found 1 of 6 endings"]
  expect tab.texts(css(".found")) == ["Just As It Was"]
}

test "a save from the first release still opens" {
  gifts = `[{"part":"drove","to":"felix"},{"part":"cooked","to":"felix"}]`
  tab = open_save(`{"record":{"hour":{"morning":"monday"},"gifts":` + gifts + `},"endings":[]}`)
  expect tab.is_visible("Monday morning")
  expect tab.texts(css(".retold .role")) == ["the one who drove", "the one who cooked"]
}

test "a refusal that was saved before offers were kept reopens with no parts" {
  tab = open_save(`{"record":{"hour":{"evening":"monday"},"gifts":[]},"endings":["cuckoos"]}`)
  expect tab.is_visible("Monday night") and tab.count(role(:alert)) == 0
  tab.click("Think again")
  expect tab.texts(css(".tally")) == ["Felix needs 3 parts"]
  pass_until(tab, :reunion)
  expect tab.texts(css(".found")) == ["Just As It Was", "A Lovely Family"]
}
