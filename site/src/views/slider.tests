import random
import test_tabs { BrowserTab, css, open_tab }
import ../helpers { amounts, carry, drawn_at, light, open_scene }
import ../rules/lessons { Lesson }

with test_tabs

test "varying the angle leaves the true margin alone" {
  tab = open_tab("/")
  tab.click("The wrong angle")
  tab.type("Assistant is", "-200")
  expect amounts(tab) == ["−1.00 m", "−2.00 m", "0.00 m", "−3.00 m"]
  expect drawn_at(tab, "Assistant") == "30.0, -1.0"
  tab.type("No. 9 infield", "400")
  expect amounts(tab) == ["−1.00 m", "+1.00 m", "0.00 m", "0.00 m"]
  expect tab.texts(css(".working .reading")) == ["2.00 m upfield", "4.00 m"]
}

test "varying the true margin moves the attacker" {
  tab = open_tab("/")
  light(tab, :truth)
  tab.type("No. 9 is", "120")
  expect amounts(tab) == ["+1.20 m", "+1.50 m", "+1.80 m", "+4.50 m"]
  tab.click("Make it level")
  expect drawn_at(tab, "Attacker 9") == "32.0, 19.0"
}

test "varying the glance takes the pictures with it" {
  tab = open_tab("/")
  light(tab, :glance)
  tab.type("Delay", "400")
  tab.type(css(".working [aria-label='Attacker 9’s run']"), "500")
  tab.type(css(".working [aria-label='Defender 3’s run']"), "100")
  expect amounts(tab) == ["−0.40 m", "+1.50 m", "+1.20 m", "+2.30 m"]
  expect drawn_at(tab, "Attacker 9") == "33.6, 19.0"
}

test "in line and on time, there's no error" {
  tab = open_tab("/")
  light(tab, :apparent)
  tab.click("Get in line")
  tab.click("Look on time")
  expect amounts(tab) == ["−0.40 m", "0.00 m", "0.00 m", "−0.40 m"]
  tab.click("Behind the ball")
  tab.click("Get in line")
  expect amounts(tab) == ["−0.90 m", "0.00 m", "0.00 m", "−0.90 m"]
}

test "a slider starts from a margin or an offset that's beyond its usual range" {
  tab = open_tab("/")
  carry(tab, "Assistant", 20.0, -1.0)
  tab.pointer_up()
  tab.press_in("Assistant is", "right")
  expect drawn_at(tab, "Assistant") == "20.1, -1.0"
  light(tab, :truth)
  carry(tab, "Attacker 9", 38.0, 19.0)
  tab.pointer_up()
  tab.press_in("No. 9 is", "left")
  expect amounts(tab)[0] == "+5.90 m"
}

fn reading(tab: BrowserTab, slider: Str) -> Text {
  tab.attribute(slider, "aria-valuetext") else panic("it isn't a slider")
}

fn open_with_the_assistant_far_upfield() -> BrowserTab {
  tab = open_tab("/")
  for _ in 0..20 { tab.press_in("Assistant", "shift+left") }
  expect reading(tab, "Assistant is") == "18.50 m upfield"
  tab
}

test "the keys take a stretched slider back to where they began" {
  tab = open_with_the_assistant_far_upfield()
  for (key, wanted) in [("right", "18.40 m upfield"), ("left", "18.50 m upfield")] {
    tab.press_in("Assistant is", key)
    expect reading(tab, "Assistant is") == wanted
  }

  tab.click("Miles off!")
  light(tab, :truth)
  for _ in 0..10 { tab.press_in("Attacker 9", "shift+left") }
  for (key, wanted) in [("right", "10.30 m onside"), ("left", "10.40 m onside")] {
    tab.press_in("No. 9 is", key)
    expect reading(tab, "No. 9 is") == wanted
  }
}

test "a short drag of a stretched slider goes a short way, and can come back" {
  set_time_limit(120s)
  tab = open_with_the_assistant_far_upfield()
  tab.resize(1400, 900)
  middle = tab.bounding_box("Assistant is").height / 2.0
  tab.point_at("Assistant is", 8.0, middle)
  tab.pointer_down()
  for x in 9..=18 { tab.point_at("Assistant is", F64(x), middle) }
  expect -1850 < (tab.value("Assistant is").to_int() else panic("it's a number")) < -1350
  for x in reverse 8..18 { tab.point_at("Assistant is", F64(x), middle) }
  tab.pointer_up()
  expect reading(tab, "Assistant is") == "18.50 m upfield"
}

fn scale(tab: BrowserTab, slider: Str) -> List<Text> {
  ["min", "max"].filter_map(name => tab.attribute(slider, name))
}

// Each slider that can stretch, some way past either end of its usual range.
fn open_stretched() -> (BrowserTab, Text, List<Text>) {
  var scene = Lesson.miles_off.scene()
  (is_assistant, side) = (each(true, false), each(-1, 1))
  if is_assistant {
    scene.assistant.eye.x = 3200 + side * 830
  } else {
    scene.play.attackers[0].spot.x = 3200 + side * 430
  }

  tab = open_scene(scene)
  light(tab, if is_assistant { :angle } else { :truth })
  if is_assistant {
    (tab, "Assistant is", ["-800", "800"])
  } else {
    (tab, "No. 9 is", ["-400", "400"])
  }
}

test "a slider keeps its scale through any series of keys, and is as fine as ever afterwards" {
  set_time_limit(120s)
  (tab, slider, usual) = open_stretched()
  (began, stretched) = (tab.value(slider), scale(tab, slider))
  var dice = random.new(1)
  for _ in 0..16 {
    tab.press_in(slider, ["left", "right", "home", "end", "ctrl+z", "r"][dice.below(6)])
    expect scale(tab, slider) == stretched
  }

  (outwards, inwards) = if began.starts_with("-") { ("home", "right") } else { ("end", "left") }
  tab.press(outwards)
  expect tab.value(slider) == began
  for _ in 0..4 { tab.press(inwards) }
  expect scale(tab, slider) == stretched
  tab.press("tab")
  expect scale(tab, slider) == usual
}

test "a slider keeps its scale through any drag, and is as fine as ever afterwards" {
  set_time_limit(120s)
  (tab, slider, usual) = open_stretched()
  (began, stretched, box) = (tab.value(slider), scale(tab, slider), tab.bounding_box(slider))
  (thumb, y) = (if began.starts_with("-") { 8.0 } else { box.width - 8.0 }, box.height / 2.0)
  var dice = random.new(1)
  tab.point_at(slider, thumb, y)
  tab.pointer_down()
  for _ in 0..8 {
    tab.point_at(slider, F64(dice.below(200) - 40), F64(dice.below(100) - 40))
    expect scale(tab, slider) == stretched
  }

  tab.point_at(slider, thumb, y)
  expect tab.value(slider) == began
  tab.point_at(slider, box.width * 0.7, y)
  let_go_at = tab.value(slider)
  tab.pointer_up()
  expect scale(tab, slider) == usual and tab.value(slider) == let_go_at
}

test "a stretched slider stays so between drags, until something else sets its value" {
  tab = open_with_the_assistant_far_upfield()
  tab.type("Assistant is", "-1200")
  tab.focus("Assistant")
  expect scale(tab, "Assistant is") == ["-1850", "800"]
  tab.press("right")
  expect scale(tab, "Assistant is") == ["-1190", "800"]
}
