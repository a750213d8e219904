import test_tabs { css, open_tab, wait }

with test_tabs

test "the page draws blue water under pale oil" {
  tab = open_tab("/")
  wait(100ms)
  water = tab.color_at(css("#bottle"), 500.0, 400.0)
  expect water.b > water.r + 100
}
