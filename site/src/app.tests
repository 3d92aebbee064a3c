import test_tabs { css, open_tab }

test "the page opens on the example's outline" with test_tabs {
  tab = open_tab("/")
  expect tab.texts(css(".outline-row .function-name"))[..2] == ["main", "Engine::RunFrame"]
}
