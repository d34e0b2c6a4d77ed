import test_tabs { BrowserTab, css, open_tab }
import ../helpers { carry, from_metres, overhead, place_of, points_of }

with test_tabs

fn is_assistant_in_shade(tab: BrowserTab) -> Bool {
  at = place_of(tab, "Assistant")
  for corners in points_of(tab, "path.safe").chunks(5) {
    if corners[0].x < at.x < corners[2].x and corners[2].y < at.y < corners[0].y { return true }
  }

  false
}

test "the call goes wrong just as the assistant walks out of the shade" {
  tab = open_tab("/")
  tab.click("The wrong angle")
  tab.click("Where to stand")
  tab.type("Assistant is", "100")
  expect is_assistant_in_shade(tab) and tab.is_visible("Rightly played on.")
  tab.press_in("Assistant", "right")
  expect not is_assistant_in_shade(tab) and tab.is_visible("Wrongly flagged.")

  // From a metre further back, 1.10 m × 10 ÷ 11 is exactly the metre that he has to spare.
  for _ in 0..2 { tab.press("down") }
  expect is_assistant_in_shade(tab) and tab.is_visible("Rightly played on.")
  tab.click("Where to stand")
  expect tab.count(css("path.safe")) == 0
}

test "it says so when no place will do" {
  tab = open_tab("/")
  tab.click("Own half")
  tab.click("Where to stand")
  expect tab.is_visible("Right call from here")

  // He's offside at the kick, and back in his own half by the glance.
  for _ in 0..2 { tab.press_in("Attacker 9", "shift+right") }
  tab.type("Attacker 9’s run", "-800")
  expect tab.is_visible("Right from nowhere") and points_of(tab, "path.safe").is_empty()
}

test "the shading keeps up with a drag" {
  tab = open_tab("/")
  tab.click("Where to stand")
  carry(tab, "Attacker 9", 31.0, 19.0)
  expect not is_assistant_in_shade(tab)
  route = List.filled_by(20, step => from_metres(tab, 31.0 + F64(step) / 10.0, 19.0))
  for to in route { tab.point_at(overhead(), to.x, to.y) }
  expect is_assistant_in_shade(tab)
}

test "an assistant who's in line and on time is in the shade in every lane" {
  tab = open_tab("/")
  tab.click("Dead level")
  tab.click("Where to stand")
  for key in ["up", "down", "down", "down", "down", "down"] {
    tab.press_in("Assistant", key)
    expect is_assistant_in_shade(tab)
  }
}
