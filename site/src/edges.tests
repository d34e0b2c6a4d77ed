// What the page shows of a player who runs out of pitch.
import test_tabs { BrowserTab, css, open_tab }
import ./helpers { amounts, click_each, debrief_rows, drawn_at, light, run_the_evening }

with test_tabs

// No. 9 runs at 7 m/s towards goal, and is looked at 0.30 s late from in line.
fn run_at_the_touchline(infield: Int, across: Int = -300) -> BrowserTab {
  tab = open_tab("/")
  click_each(tab, ["The wrong angle", "Get in line"])
  tab.type("No. 9 infield", "{infield}")
  tab.type("Run across", "{across}")
  light(tab, :glance)
  tab.type("Delay", "300")
  tab
}

fn add_and_skip(tab: BrowserTab) {
  tab.click("Add to evening")
  run_the_evening(tab)
  tab.click("Skip")
}

test "a player stops where he meets the touchline, in the working, the picture and the shading" {
  tab = run_at_the_touchline(30)
  expect amounts(tab) == ["−1.00 m", "0.00 m", "+0.70 m", "−0.30 m"]
  expect tab.texts(css(".outcome strong")) == ["Rightly played on."]
  expect tab.texts(css(".term"))[0] == "No. 9 runs out of pitch +0.70 m"
  tab.click("Where to stand")
  expect tab.is_visible("Good from 0.30 m upfield to 2.00 m goal-side.")
  for time in [100, 300, 1500] {
    tab.type("Scrub through the pass", "{time}")
    expect drawn_at(tab, "Attacker 9") == "31.7, 0.0" and tab.is_visible("Now looks 0.30 m onside")
  }

  add_and_skip(tab)
  expect debrief_rows(tab) == ["My setup Skipped −1.00 m Rightly played on"]
}

test "he stops at the nearest centimetre, and the cure goes by that" {
  tab = run_at_the_touchline(50)
  expect amounts(tab) == ["−1.00 m", "0.00 m", "+1.17 m", "+0.17 m"]
  add_and_skip(tab)
  expect debrief_rows(tab) == ["My setup Skipped −1.00 m Wrongly flagged Look on time"]
}

test "from the touchline, he can run along it or infield, but not off it" {
  (across, glance, apparent, earlier) = each(
    (-300, "0.00 m", "−1.00 m", "27.5, 1.5"),
    (0, "+2.10 m", "+1.10 m", "27.5, 0.0"),
    (300, "+2.10 m", "+1.10 m", "31.0, 0.0"),
  )
  tab = run_at_the_touchline(0, across: across)
  expect amounts(tab) == ["−1.00 m", "0.00 m", glance, apparent]
  tab.type("Scrub through the pass", "-500")
  expect drawn_at(tab, "Attacker 9") == earlier
}
