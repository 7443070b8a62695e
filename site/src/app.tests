import test_tabs { css, open_tab, wait }

with test_tabs

test "the page opens on a jug that has water at the bottom" {
  tab = open_tab("/")
  tab.resize(1280, 800)
  wait(100ms)
  expect tab.texts(css("h1")) == ["Just Enough Pebbles"]
  (low, high) =
    (tab.color_at(css("canvas"), 640.0, 580.0), tab.color_at(css("canvas"), 640.0, 380.0))
  expect low.b > low.r + 80 and high.b < high.r + 20
}
