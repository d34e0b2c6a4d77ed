import test_tabs { css, open_tab }
import ../helpers { carry, drawn_at, overhead, place_of }

with test_tabs

test "each kind of piece goes where it's dragged, and stays when it's let go" {
  tab = open_tab("/")
  for (piece, x, y) in [
    ("Attacker 9", 40.0, 15.0), ("Defender 3", 42.0, 5.0), ("Ball", 30.0, 18.0),
    ("Assistant", 31.0, -2.0),
  ] {
    carry(tab, piece, x, y)
    tab.pointer_up()
    tab.point_at(overhead(), 20.0, 20.0)
    expect drawn_at(tab, piece) == "{x.to_fixed(1)}, {y.to_fixed(1)}"
  }
}

test "Escape puts back a piece that's being dragged" {
  tab = open_tab("/")
  carry(tab, "Attacker 9", 45.0, 5.0)
  tab.press("escape")
  tab.point_at(overhead(), 20.0, 20.0)
  tab.pointer_up()
  expect drawn_at(tab, "Attacker 9") == "31.6, 19.0"
}

test "a second finger is ignored, and an interrupted touch puts the piece back" {
  tab = open_tab("/")
  (attacker, defender) = (place_of(tab, "Attacker 9"), place_of(tab, "Defender 3"))
  tab.finger_down(overhead(), attacker.x, attacker.y)
  tab.finger_move(overhead(), attacker.x + 60.0, attacker.y)
  tab.finger_down(overhead(), defender.x, defender.y, finger: 2)
  tab.finger_move(overhead(), defender.x - 60.0, defender.y, finger: 2)
  expect place_of(tab, "Attacker 9").x.is_near(attacker.x + 60.0, 1.5)
  expect place_of(tab, "Defender 3") == defender
  tab.cancel_touch()
  expect place_of(tab, "Attacker 9") == attacker
}

test "dragging the tip of an arrow sets the run, and leaves the player where he is" {
  tab = open_tab("/")
  carry(tab, css(".run-handle"), 29.0, 22.0)
  tab.pointer_up()
  expect drawn_at(tab, css(".run-handle")) == "29.0, 22.0"
  expect drawn_at(tab, "Attacker 9") == "31.6, 19.0"
}

test "the arrow keys move a piece" {
  tab = open_tab("/")
  tab.press_in("Defender 3", "right")
  tab.press("shift+up")
  expect drawn_at(tab, "Defender 3") == "32.1, 10.0"
  tab.press_in("Assistant", "down")
  expect drawn_at(tab, "Assistant") == "33.5, -1.5"
}

test "a piece that's dropped outside the picture is brought back into view" {
  tab = open_tab("/")
  carry(tab, "Attacker 7", 30.0, 38.0)
  expect place_of(tab, "Attacker 7").y < 0.0
  tab.pointer_up()
  expect place_of(tab, "Attacker 7").y > 14.0
  expect drawn_at(tab, "Attacker 7") == "30.0, 38.0"
}

test "the wide view reaches the far touchline and the other half" {
  tab = open_tab("/")
  tab.click("Wide")
  carry(tab, "Attacker 7", -20.0, 66.0)
  at = place_of(tab, "Attacker 7")
  expect at.x > 0.0 and at.y > 0.0
  tab.pointer_up()
  expect drawn_at(tab, "Attacker 7") == "-20.0, 66.0"
}

test "a receiver who runs towards the far side is still in the picture at the glance" {
  tab = open_tab("/")
  tab.type("No. 9 infield", "3200")
  tab.type("Run across", "800")
  tab.press("3")
  tab.type("Delay", "600")
  expect drawn_at(tab, "Attacker 9") == "35.8, 36.8"
  expect place_of(tab, "Attacker 9").y > 14.0
}
