import test_tabs { css, open_tab }

test "the photograph shows the four real siblings" with test_tabs {
  tab = open_tab("/")
  expect tab.attribute(css(".portrait"), "aria-label")
    == "The photograph: Mum, Dad, Ruth, Danny, Josie, Kit"
  expect tab.count(css(".sitter")) == 4
}
