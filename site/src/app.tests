import test_tabs { css, open_tab, role }
import ./helpers { amounts }

with test_tabs

test "a scene's players are drawn" {
  tab = open_tab("/")
  expect tab.texts(css(".overhead .kit-attacker")) == ["10", "9", "7"]
  tab.click("Own half")
  expect tab.texts(css(".overhead .kit-attacker")) == ["10", "9"]
  expect tab.texts(css(".overhead .kit-defender")) == ["3", "5"]
}

test "the keys do what the help says" {
  tab = open_tab("/")
  tab.click("Help")
  expect tab.has_text(role(:dialog), "Light up the late glance")
  tab.click("Close")
  tab.press("3")
  expect tab.texts(css(".lit .amount")) == ["+1.80 m"]
  tab.press("s")
  expect tab.is_visible("Right call from here")
  tab.press_in("Attacker 9", "shift+right")
  tab.press("ctrl+z")
  expect amounts(tab)[0] == "−0.40 m"
  tab.press("ctrl+shift+z")
  expect amounts(tab)[0] == "+0.60 m"
  tab.press("p")
  expect tab.is_visible("Pause")
}

test "every screen fits a phone" {
  tab = open_tab("/")
  tab.resize(360, 740)
  for control in ["Explore", "Compare", "Quiz", "Onside"] {
    tab.click(control)
    expect not tab.overflows_horizontally(css("html, figcaption, .key"))
  }
}

test "random use breaks nothing" {
  set_time_limit(120s)
  open_tab("/").run_random_steps(80)
}
