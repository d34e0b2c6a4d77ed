import test_tabs { css, open_tab }
import ../helpers { amounts, carry, drawn_at, overhead, walk_to }
import ../rules/lessons { Lesson }

with test_tabs

test "the pass can go to another attacker, who keeps it when the first is taken off" {
  tab = open_tab("/")
  expect not tab.is_visible("Take off")
  tab.press_in("Attacker 7", "enter")
  tab.click("Pass to him")
  expect amounts(tab)[0] == "−6.00 m"
  tab.press_in("Attacker 9", "enter")
  tab.click("Take off")
  expect tab.texts(css(".overhead .kit-attacker")) == ["10", "7"] and amounts(tab)[0] == "−6.00 m"
}

test "the defence has from two players to six" {
  tab = open_tab("/")
  for _ in 0..2 { tab.click("Add defender") }
  expect tab.is_disabled("Add defender") and tab.texts(css(".inspector h2")) == ["Defender 2"]
  for name in ["Defender 2", "Goalkeeper", "Defender 4", "Defender 6"] {
    tab.press_in(name, "enter")
    tab.click("Take off")
  }

  tab.press_in("Defender 3", "enter")
  expect not tab.is_visible("Take off")
  expect amounts(tab)[0] == "+6.60 m"
}

test "a player, the assistant and the ball each get their speeds" {
  tab = open_tab("/")
  tab.press_in("Defender 6", "enter")
  tab.type("Defender 6’s run", "300")
  tab.type("Run across", "-400")
  tab.press_in("Assistant", "enter")
  tab.type("Assistant’s run", "200")
  tab.type("Scrub through the pass", "1000")
  expect drawn_at(tab, "Defender 6") == "24.5, 17.0" and drawn_at(tab, "Assistant") == "35.5, -1.0"
  expect drawn_at(tab, "Ball") != drawn_at(tab, "Attacker 9")
  tab.press_in("Ball", "enter")
  tab.type("Pass speed", "3000")
  expect drawn_at(tab, "Ball") == drawn_at(tab, "Attacker 9")
}

test "taking a player off in the middle of his drag moves nobody else" {
  tab = open_tab("/")
  carry(tab, "Defender 5", 28.0, 20.0)
  tab.press_in("Take off", "enter")
  tab.point_at(overhead(), 300.0, 300.0)
  tab.pointer_up()
  expect drawn_at(tab, "Defender 6") == "21.5, 21.0"
}

test "the keyboard alone can pass to another attacker" {
  tab = open_tab("/")
  walk_to(tab, "Attacker 7")
  tab.press("enter")
  walk_to(tab, "Slow motion")
  expect tab.texts(css(".inspector h2")) == ["Attacker 7"]
  walk_to(tab, "Pass to him")
  tab.press("enter")
  expect amounts(tab)[0] == "−6.00 m"
}

test "any piece that's chosen by a key is still chosen when Tab gets to its controls" {
  set_time_limit(120s)
  key = each("enter", "space", "right")
  scene = Lesson.miles_off.scene()
  tab = open_tab("/")
  for piece in scene.pieces() {
    name = words.piece_name(scene, piece)
    tab.press_in(name, key)
    walk_to(tab, css(".inspector .slider:first-child input"))
    expect tab.texts(css(".inspector h2")) == [name]
  }
}
