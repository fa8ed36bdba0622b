import test_tabs { css, open_tab }

with test_tabs

test "the help opens and closes" {
  tab = open_tab("/")
  tab.click("How it works")
  expect tab.texts(css(".help li")).first() == "duty the responsible one"
  expect tab.has_text(css(".help"), "gold dots are parts that they could take, and blue squares")
  expect tab.has_text(css(".help"), "ask for a part back")
  expect tab.has_text(css(".help"), "read it as 1963 or 1968")
  tab.click("Close")
  expect tab.count(css(".help")) == 0
}

test "the help opens at its start on a phone" {
  tab = open_tab("/")
  tab.resize(360, 640)
  tab.click("How it works")
  expect 0.0 < tab.bounding_box(css(".help h2")).y < 100.0
}
