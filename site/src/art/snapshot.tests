import test_tabs { css }
import ../steps { open_monday, pass_until, press_parts, welcome }

with test_tabs

test "a snapshot shows whoever holds its parts, at their age that year" {
  tab = open_monday()
  snapshot = css("#story-seaside .print svg")
  expect tab.attribute(snapshot, "aria-label") == "Ruth at 19, Kit at 8 and Josie at 13"
  press_parts(tab, [:drove])
  expect tab.attribute(snapshot, "aria-label") == "Felix at 17, Kit at 8 and Josie at 13"
  expect tab.count(css(".player[data-person=felix]")) == 1
  expect tab.attribute(css("#story-goose .player[data-person=ruth]"), "opacity") == "91%"
}

test "Gus has his moustache only in the pictures where he's grown up" {
  tab = open_monday()
  pass_until(tab, :morning(:wednesday))
  welcome(tab, [:bowled, :held_baby, :climbed_tower, :drove, :cooked])
  gus = "[data-person=gus]"
  moustache = "{gus} path[d^='M0 6q']"
  expect tab.texts(css(".story:has({gus}) .eyebrow")) == ["1971", "1973", "1976", "1980", "1992"]
  expect tab.count(css("#story-greenhouse svg[aria-label^='Gus at 14']")) == 1
  expect tab.count(css("#story-christening svg[aria-label*='Gus at 16']")) == 1
  expect tab.texts(css(".story:has({moustache}) .eyebrow")) == ["1976", "1980", "1992"]
  expect tab.count(css(".portrait {moustache}")) == 1
}
