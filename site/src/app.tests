import test_tabs { css, open_tab }

test "the photograph shows the four real siblings" with test_tabs {
  tab = open_tab("/")
  expect tab.attribute(css(".portrait"), "aria-label")
    == "The photograph: Mum, Dad, Ruth, Danny, Josie, Kit"
  expect tab.count(css(".sitter")) == 4
}

test "the album tells a dozen anecdotes as they happened" with test_tabs {
  tab = open_tab("/")
  expect tab.count(css(".story")) == 12
  expect tab.texts(css("#story-seaside .role"))
    == ["the one who drove", "the one who sang", "the one who was left behind"]
  expect tab.texts(css("#story-seaside .name")) == ["Ruth", "Kit", "Josie"]
  expect tab.texts(css("#story-seaside .ages")) == ["ages 17–30", "ages 5–12", "ages 7–15"]
  expect tab.texts(css("#story-seaside .streak")) == ["duty", "mischief", "neglect"]
  expect tab.texts(css("#story-seaside .burden")) == ["duty", "neglect"]
}
