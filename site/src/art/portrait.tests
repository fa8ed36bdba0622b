import test_tabs { css }
import ../steps { open_monday, press_parts }

with test_tabs

test "a stranger casts a shadow only while their welcome stands" {
  tab = open_monday()
  shadow = css(".sitter[data-person=felix] > ellipse")
  press_parts(tab, [:bowled, :climbed_tower, :drove, :lit_fuse, :cooked])
  expect tab.count(shadow) == 0
  tab.click("Welcome Felix")
  expect tab.count(shadow) == 1
  tab.click("Think again")
  expect tab.count(shadow) == 0
}
