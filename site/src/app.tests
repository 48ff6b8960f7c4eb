import test_tabs { css, open_tab }

test "the sky shows the comet's fragments" with test_tabs {
  expect open_tab("/").texts(css(".fragment text")) == ["A", "B", "C"]
}
