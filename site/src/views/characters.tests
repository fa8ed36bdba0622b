import test_tabs { css, open_tab }
import ../steps { open_monday, pass_until, press_parts }

with test_tabs

test "a card adds up a sibling's parts, strongest streak first" {
  tab = open_tab("/")
  tab.click("Characters")
  expect tab.texts(css(".character h3")) == [
    "Ruth, the responsible one",
    "Danny, the black sheep",
    "Josie, the forgotten one",
    "Kit, the pet",
  ]
  expect tab.texts(css("#character-kit .strength"))
    == ["coddling × 4", "curiosity × 3", "mischief × 2"]
  expect tab.texts(css("#character-kit .group:last-child li"))
    == ["the one who sang 1980", "the one who wore the tea cosy 1992"]
}

test "parts can be given from the cards, which are rewritten at once" {
  tab = open_monday()
  tab.click("Characters")
  tab.click("Give to Felix: the one who broke the window")
  tab.click("Give to Felix: the one who lit the fuse")
  expect tab.texts(css("#character-danny h3")) == ["Danny, the soft heart"]
  expect tab.texts(css("#character-danny .sketch")) == [
    "Danny notices who has gone quiet, and goes and sits by them. He still flinches when something breaks.",
  ]
  expect tab.texts(css("#character-felix h3")) == ["Felix, the black sheep"]
  expect tab.texts(css("#character-felix .eyebrow")) == ["Born 1963 · 2 parts"]
}

test "a sibling's card grows vague, and then blank" {
  tab = open_monday()
  pass_until(tab, :morning(:wednesday))
  press_parts(tab, [:bowled, :held_baby, :climbed_tower, :drove, :wrote_letter, :found_comet])
  press_parts(tab, [:cooked, :signed_forms])
  tab.click("Characters")
  expect tab.has_text(css("#character-ruth"), "We have just the one story about her")
  tab.click("Give to Gus: the one who took the boat")
  expect tab.count(css("#character-ruth")) == 0 and tab.has_text(css(".gone"), "“Ruth”")
}

// The button goes with its part to the stranger's card.
test "giving a part by keyboard leaves the focus on its old card, and Tab goes on from there" {
  tab = open_monday()
  tab.resize(1280, 800)
  tab.click("Characters")
  tab.press_in("Give to Felix: the one who drove", "enter")
  expect tab.texts(css(".tally")) == ["Felix needs 2 more"]
  expect tab.is_focused(css("#character-ruth"))
  tab.press("tab")
  expect tab.is_focused("Give to Felix: the one who held the baby")
}
