import test_tabs { css, open_tab }

test "a scene's players are drawn" with test_tabs {
  tab = open_tab("/")
  expect tab.texts(css(".overhead .kit-attacker")) == ["10", "9", "7"]
  tab.click("Own half")
  expect tab.texts(css(".overhead .kit-attacker")) == ["10", "9"]
  expect tab.texts(css(".overhead .kit-defender")) == ["3", "5"]
}
