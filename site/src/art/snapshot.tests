import test_tabs { css }
import ../steps { open_monday, pass_until, welcome }

with test_tabs

test "Gus has his moustache only in the pictures where he's grown up" {
  tab = open_monday()
  pass_until(tab, :morning(:wednesday))
  welcome(tab, [:bowled, :held_baby, :climbed_tower, :drove, :cooked])
  gus = "[data-person=gus]"
  moustache = "{gus} path[d^='M0 6q']"
  expect tab.texts(css(".story:has({gus}) .eyebrow")) == ["1971", "1973", "1976", "1980", "1992"]
  expect tab.count(css("#story-greenhouse svg[aria-label^='Gus at 14']")) == 1
  expect tab.count(css("#story-christening svg[aria-label*='Gus at 16']")) == 1
  expect tab.texts(css(".story:has({moustache}) .eyebrow")) == ["1976", "1980", "1992"]
  expect tab.count(css(".portrait {moustache}")) == 1
}
