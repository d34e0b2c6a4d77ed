import test_tabs { css, open_tab }
import ../helpers { amounts, carry, drawn_at, overhead }

with test_tabs

test "a whole drag is one step, and a press that moves nothing is none" {
  tab = open_tab("/")
  tab.click("Defender 3")
  expect tab.is_disabled("Undo")
  carry(tab, "Attacker 9", 40.0, 15.0)
  tab.pointer_up()
  carry(tab, "Attacker 9", 42.0, 10.0)
  tab.point_at(overhead(), 100.0, 100.0)
  tab.pointer_up()
  tab.click("Undo")
  expect drawn_at(tab, "Attacker 9") == "40.0, 15.0"
  tab.click("Undo")
  expect drawn_at(tab, "Attacker 9") == "31.6, 19.0" and tab.is_disabled("Undo")
  tab.click("Redo")
  expect drawn_at(tab, "Attacker 9") == "40.0, 15.0"
}

test "a setup comes back after a slip onto a teaching scene, and so does a smaller team" {
  tab = open_tab("/")
  tab.press_in("Attacker 9", "right")
  tab.click("Own half")
  tab.click("Add attacker")
  tab.click("Undo")
  expect tab.texts(css(".inspector h2")) == ["Attacker 9"]
  tab.click("Undo")
  expect amounts(tab)[0] == "−0.30 m"
}

test "Undo never changes a setup that isn't showing" {
  tab = open_tab("/")
  tab.click("Compare")
  tab.click("Copy from A")
  expect tab.is_enabled("Undo")
  tab.click("Explore")
  expect tab.is_disabled("Undo")
  tab.click("Own half")
  tab.click("Quiz")
  tab.click("Skip")
  expect tab.is_disabled("Undo")
}

test "Undo passes over a cancelled drag" {
  tab = open_tab("/")
  tab.press_in("Attacker 9", "right")
  carry(tab, "Defender 3", 40.0, 15.0)
  tab.press("escape")
  tab.pointer_up()
  tab.click("Undo")
  expect amounts(tab)[0] == "−0.40 m"
}
