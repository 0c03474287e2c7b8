import test_tabs { css, open_tab, wait }
import ./cutting/pattern { Pattern }

test "the page opens on a finished window" with test_tabs {
  tab = open_tab("/")
  wait(1s)
  expect tab.count(css(".pane")) == Pattern(Example.morning.design()).pieces.size
}
