import test_tabs { css, open_tab }
import ../steps { opacity, open_monday, pass_until, press_parts }

with test_tabs

test "the photograph shows the four real siblings" {
  tab = open_tab("/")
  expect tab.attribute(css(".portrait"), "aria-label")
    == "The photograph: Mum, Dad, Ruth, Danny, Josie, Kit"
  expect tab.count(css(".sitter")) == 4
}

test "a sibling's pose in the photograph follows their manner" {
  tab = open_monday()

  // Her right hand goes from her hip to above her head.
  hand = css(".sitter[data-person=ruth] > g > .arm circle")
  expect tab.attribute(hand, "cy") == "-81"
  press_parts(tab, [:drove, :cooked])
  expect tab.attribute(hand, "cy") == "-170"
}

test "a sibling stays in the photograph until their last part goes, and you're warned" {
  tab = open_monday()
  pass_until(tab, :morning(:wednesday))
  press_parts(tab, [:bowled, :held_baby, :climbed_tower, :drove, :wrote_letter, :found_comet])
  press_parts(tab, [:cooked, :signed_forms])
  expect opacity(tab, "ruth") == "28%" and tab.count(css(".empty-shoes")) == 0
  press_parts(tab, [:took_boat])
  expect tab.texts(css(".grave")) == ["Ruth vanishes."] and tab.count(css(".empty-shoes")) == 1
  expect tab.attribute(css(".portrait"), "aria-label")
    == "The photograph: Mum, Dad, Danny, Josie, Kit, Gus"
}

test "a stranger casts a shadow only while their welcome stands" {
  tab = open_monday()
  shadow = css(".sitter[data-person=felix] > ellipse")
  press_parts(tab, [:bowled, :climbed_tower, :drove, :lit_fuse, :cooked])
  expect tab.count(shadow) == 0
  tab.click("Welcome Felix")
  expect tab.count(shadow) == 1
  tab.click("Think again")
  expect tab.count(shadow) == 0
}
