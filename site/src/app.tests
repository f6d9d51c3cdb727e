import test_tabs { css, open_tab }

test "the page opens" with test_tabs {
  expect open_tab("/").texts(css("h1")) == ["Rabbits by the Fair"]
}
