import test_tabs { css, open_tab, wait }
import ../helpers { drawn_at }

with test_tabs

test "scrubbing moves the players at their speeds" {
  tab = open_tab("/")
  tab.type("Scrub through the pass", "1000")
  expect tab.texts(css(".moment")) == ["1.00 s after the kick"]
  expect drawn_at(tab, "Attacker 9") == "38.6, 19.0" and drawn_at(tab, "Defender 3") == "31.0, 9.0"
  tab.type("Scrub through the pass", "-500")
  expect tab.texts(css(".moment")) == ["0.50 s before the kick"]
  expect drawn_at(tab, "Attacker 9") == "28.1, 19.0" and drawn_at(tab, "Ball") == "20.0, 12.0"
  tab.click("Glance")
  expect drawn_at(tab, "Attacker 9") == "33.0, 19.0"
  tab.click("Kick")
  expect drawn_at(tab, "Attacker 9") == "31.6, 19.0"
}

test "the pass plays through, and comes back to where it was" {
  tab = open_tab("/")
  tab.click("Glance")
  tab.click("Play")
  wait(4s)
  expect tab.is_visible("Pause")
  wait(1.5s)
  expect tab.is_visible("Play") and tab.value("Scrub through the pass") == "200"
}

test "at full speed it's over in two seconds" {
  tab = open_tab("/")
  tab.click("Slow motion")
  tab.click("Play")
  wait(1.9s)
  expect tab.is_visible("Pause")
  wait(300ms)
  expect tab.is_visible("Play")
}

test "scrubbing stops the playback" {
  tab = open_tab("/")
  tab.click("Play")
  wait(1s)
  tab.type("Scrub through the pass", "700")
  wait(1s)
  expect tab.value("Scrub through the pass") == "700"
}
