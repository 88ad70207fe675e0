import test_tabs { css, open_tab, role }

with test_tabs

test "the page opens on the first pitcher, with the crow on its rim" {
  tab = open_tab("/")
  expect tab.is_visible(role(:img, "The Milk Jug"))
  expect tab.count(css(".crow.perched")) == 1
}
