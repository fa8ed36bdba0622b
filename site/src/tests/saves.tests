// What the page does with a save that's damaged, edited or old, or that can't be written.
import test_tabs { css, open_tab, role }
import ../rules/plays { felix_four }
import ../steps {
  call_news_shown, open_monday, open_save, parts_shown, pass_until, play_week, press_parts, ring,
  slot_name,
}

with test_tabs

test "a first visit has nothing to apologise for" { expect open_tab("/").count(role(:alert)) == 0 }

test "a save that was edited by hand can't break the rules" {
  tab = open_monday()
  press_parts(tab, [:drove])
  saved = tab.stored(:local, slot_name) else ""

  // These make Felix the baby at ten, bring Gus early, welcome Felix too cheaply, and garble it.
  (from, to) = each(("drove", "baby"), ("felix", "gus"), ("morning", "evening"), (":", ""))
  expect saved.contains(from) and tab.count(css(".retold")) == 1
  tab.store(:local, slot_name, saved.replace(from, to))
  tab.reload()
  expect tab.count(css(".passage")) == 36 and tab.count(css(".retold")) == 0
}

test "you're told when your week and endings couldn't be read" {
  tab = open_save(`{"record":{"hour":"reunion"},"endings":["cuckoos","from_a_later_version"]}`)
  expect tab.has_text(role(:alert), "couldn’t be read")
}

test "a damaged save is never lost without a copy, and you're told if it can't be read" {
  set_time_limit(120s)
  whole = `{"record":{"hour":{"evening":"friday"},"gifts":[]},"endings":["cuckoos"]}`
  at = each(0..=whole.size / 6) * 6
  is_cut = each(true, false)
  text = if is_cut { "{whole[..at]}" } else { "{whole[..at]} {whole[at..]}" }
  is_intact = not is_cut and whole[..at].count(`"`) % 2 == 0

  // A field with a damaged name is skipped, as a later version's extra field would be.
  is_renamed = not is_cut
    and ["record", "hour", "gifts", "endings"].any(it => not text.contains(`"` + it + `"`))

  tab = open_save(text)
  is_unreadable = not is_intact and not is_renamed
  expect tab.count(role(:alert), showing: "couldn’t be read") == if is_unreadable { 1 } else { 0 }
  if is_intact {
    expect tab.is_visible("Friday night")
    return
  }

  tab.click("Go to bed")
  backup = if is_renamed { "{slot_name}.replaced" } else { "{slot_name}.unread" }
  expect tab.count(role(:alert)) == 0 and tab.stored(:local, backup) == text
}

test "the week can still be played when nothing can be saved" {
  tab = open_tab("/")
  tab.set_storage_full(true)
  play_week(tab, :much_the_same)
  expect tab.texts(css(".chapter h2")) == ["More of Us, Much the Same"]
}

test "a tab that can no longer save isn't taken for an out-of-date one" {
  tab = open_monday()
  tab.set_storage_full(true)
  press_parts(tab, [:drove, :cooked, :bowled])
  tab.click("Welcome Felix")
  tab.click("Go to bed")
  expect tab.is_visible("Tuesday morning") and tab.count(css(".retold")) == 3
  expect tab.has_text(role(:alert), "couldn't be saved")
}

test "a save from the first release still opens" {
  gifts = `[{"part":"drove","to":"felix"},{"part":"cooked","to":"felix"}]`
  tab = open_save(`{"record":{"hour":{"morning":"monday"},"gifts":` + gifts + `},"endings":[]}`)
  expect tab.is_visible("Monday morning")
  expect tab.texts(css(".retold .role")) == ["the one who drove", "the one who cooked"]
}

test "a refusal that was saved before offers were kept reopens with no parts" {
  tab = open_save(`{"record":{"hour":{"evening":"monday"},"gifts":[]},"endings":["cuckoos"]}`)
  expect tab.is_visible("Monday night") and tab.count(role(:alert)) == 0
  tab.click("Think again")
  expect tab.texts(css(".tally")) == ["Felix needs 3 parts"]
  pass_until(tab, :reunion)
  expect tab.texts(css(".found")) == ["Just As It Was", "A Lovely Family"]
}

// The page wrote this before it had a telephone.
const save_before_calls = `{"record":{"hour":{"evening":"tuesday"},"gifts":[{"part":"broke_window","to":"felix"},{"part":"drove","to":"felix"},{"part":"lit_fuse","to":"felix"},{"part":"cooked","to":"felix"}],"offer":[]},"endings":["as_it_was"]}`

test "a save from before calls opens, and a call that's edited to break a rule is dropped whole" {
  tab = open_save(save_before_calls)
  night = tab.screen()
  expect tab.is_visible("Tuesday night") and tab.count(css("[role=alert]")) == 0
  ring(tab, :drove, none)
  expect call_news_shown(tab).first() == "Ruth becomes the responsible one, with 8 parts."

  saved = tab.stored(:local, slot_name) else ""
  call = `"call":{"part":"drove"`
  expect saved.contains(call)
  tab.store(:local, slot_name, saved.replace(call, call + `,"exchange":"baby"`))
  tab.reload()
  expect tab.screen() == night and tab.texts(css("#part-baby .name")) == ["Kit"]
  expect parts_shown(tab, "Felix") == felix_four
  pass_until(tab, :reunion)
  expect tab.texts(css(".found")) == ["Just As It Was", "More of Us, Much the Same"]
}

// The page wrote this before the year was smudged.
const save_before_smudge = `{"record":{"hour":{"evening":"tuesday"},"gifts":[{"part":"broke_window","to":"felix"},{"part":"drove","to":"felix"},{"part":"cooked","to":"felix"}],"offer":[]},"endings":["cuckoos"]}`

test "a save from before the smudge opens with 1963, and keeps its ending" {
  tab = open_save(save_before_smudge)
  expect tab.is_visible("Tuesday night") and tab.count(css("[role=alert]")) == 0
  expect tab.has_text(css("#part-drove"), "drove, at 17")
  tab.click("Characters")
  expect tab.texts(css("#character-felix .eyebrow")) == ["Born 1963 · 3 parts"]
  pass_until(tab, :reunion)
  expect tab.texts(css(".found")) == ["More of Us, Much the Same", "A Lovely Family"]
}
