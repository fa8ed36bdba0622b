// Thinking again, which undoes the night and reopens the morning.
import test_tabs { BrowserTab, css }
import ../rules/parts { Part }
import ../rules/plays { felix_three }
import ../steps { open_monday, parts_shown, pass_until, press_parts, ring, welcome }

with test_tabs

test "thinking again reopens the morning with the gifts still in place" {
  tab = open_monday()
  press_parts(tab, [:drove, :cooked, :bowled])
  tab.click("Welcome Felix")
  expect tab.is_focused(css(".diary"))
  tab.click("Think again")
  expect tab.texts(css(".tally")) == ["Felix has 3 parts"]
}

fn retold(tab: BrowserTab) -> List<Text> { tab.texts(css(".retold .role")) }

// The number of parts on each character's card.
fn shares(tab: BrowserTab) -> List<Text> {
  tab.click("Characters")
  cards = tab.texts(css(".character .eyebrow")).map(it => "{it.words().list()[3]}")
  tab.click("Album")
  cards
}

test "a refused offer comes back each time you think again, until you sleep on it" {
  tab = open_monday()
  press_parts(tab, felix_three)
  tab.click("Turn him away")
  expect shares(tab) == ["9", "9", "9", "9"] and retold(tab).is_empty()
  expect tab.count(css(".sitter[data-person=felix]")) == 0
  tab.reload()
  tab.click("Think again")
  expect tab.texts(css(".tally")) == ["Felix has 3 parts"]
  expect retold(tab) == ["the one who broke the window", "the one who drove", "the one who cooked"]
  expect shares(tab) == ["7", "8", "9", "9", "3"]
  expect tab.count(css(".sitter[data-person=felix]")) == 1

  press_parts(tab, [:cooked])
  tab.click("Turn him away")
  tab.click("Think again")
  expect tab.texts(css(".tally")) == ["Felix needs 1 more"]
  expect retold(tab) == ["the one who broke the window", "the one who drove"]

  pass_until(tab, :morning(:tuesday))
  expect tab.texts(css(".tally")) == ["Nell needs 4 parts"] and retold(tab).is_empty()
  tab.click("Turn her away")
  tab.click("Think again")
  expect tab.texts(css(".tally")) == ["Nell needs 4 parts"] and retold(tab).is_empty()
}

test "thinking again undoes a call that took a part from the refused offer" {
  tab = open_monday()
  welcome(tab, felix_three)
  tab.click("Go to bed")
  press_parts(tab, [:baby, :took_boat])
  morning = tab.screen()
  tab.click("Turn her away")
  ring(tab, :drove, :took_boat)
  tab.reload()
  expect parts_shown(tab, "Felix") == [Part.broke_window, :cooked, :took_boat]
  tab.click("Think again")
  expect parts_shown(tab, "Felix") == felix_three
  expect parts_shown(tab, "Nell") == [Part.baby, :took_boat]
  expect tab.texts(css(".tally")) == ["Nell needs 2 more"] and tab.screen() == morning
}
