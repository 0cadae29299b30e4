import test_tabs { css, open_tab }

test "a typed name is bent into tubes" with test_tabs {
  tab = open_tab("/")
  tab.type("Motel name", "El Rey")
  expect tab.count(css(".letter.lit")) == 5
  expect tab.count(css(".letter[data-letter=e]")) == 2
}
