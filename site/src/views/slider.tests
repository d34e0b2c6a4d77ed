import test_tabs { BrowserTab, css, open_tab }
import ../helpers { amounts, carry, drawn_at, light }

with test_tabs

test "varying the angle leaves the true margin alone" {
  tab = open_tab("/")
  tab.click("The wrong angle")
  tab.type("Assistant is", "-200")
  expect amounts(tab) == ["−1.00 m", "−2.00 m", "0.00 m", "−3.00 m"]
  expect drawn_at(tab, "Assistant") == "30.0, -1.0"
  tab.type("No. 9 infield", "400")
  expect amounts(tab) == ["−1.00 m", "+1.00 m", "0.00 m", "0.00 m"]
  expect tab.texts(css(".working .reading")) == ["2.00 m upfield", "4.00 m"]
}

test "varying the true margin moves the attacker" {
  tab = open_tab("/")
  light(tab, :truth)
  tab.type("No. 9 is", "120")
  expect amounts(tab) == ["+1.20 m", "+1.50 m", "+1.80 m", "+4.50 m"]
  tab.click("Make it level")
  expect drawn_at(tab, "Attacker 9") == "32.0, 19.0"
}

test "varying the glance takes the pictures with it" {
  tab = open_tab("/")
  light(tab, :glance)
  tab.type("Delay", "400")
  tab.type(css(".working [aria-label='Attacker 9’s run']"), "500")
  tab.type(css(".working [aria-label='Defender 3’s run']"), "100")
  expect amounts(tab) == ["−0.40 m", "+1.50 m", "+1.20 m", "+2.30 m"]
  expect drawn_at(tab, "Attacker 9") == "33.6, 19.0"
}

test "in line and on time, there's no error" {
  tab = open_tab("/")
  light(tab, :apparent)
  tab.click("Get in line")
  tab.click("Look on time")
  expect amounts(tab) == ["−0.40 m", "0.00 m", "0.00 m", "−0.40 m"]
  tab.click("Behind the ball")
  tab.click("Get in line")
  expect amounts(tab) == ["−0.90 m", "0.00 m", "0.00 m", "−0.90 m"]
}

test "a slider starts from a margin or an offset that's beyond its usual range" {
  tab = open_tab("/")
  carry(tab, "Assistant", 20.0, -1.0)
  tab.pointer_up()
  tab.press_in("Assistant is", "right")
  expect drawn_at(tab, "Assistant") == "20.1, -1.0"
  light(tab, :truth)
  carry(tab, "Attacker 9", 38.0, 19.0)
  tab.pointer_up()
  tab.press_in("No. 9 is", "left")
  expect amounts(tab)[0] == "+5.90 m"
}

fn reading(tab: BrowserTab, slider: Str) -> Text {
  tab.attribute(slider, "aria-valuetext") else panic("it isn't a slider")
}

fn open_with_the_assistant_far_upfield() -> BrowserTab {
  tab = open_tab("/")
  for _ in 0..20 { tab.press_in("Assistant", "shift+left") }
  expect reading(tab, "Assistant is") == "18.50 m upfield"
  tab
}

test "the keys take a stretched slider back to where they began" {
  tab = open_with_the_assistant_far_upfield()
  for (key, wanted) in [("right", "18.40 m upfield"), ("left", "18.50 m upfield")] {
    tab.press_in("Assistant is", key)
    expect reading(tab, "Assistant is") == wanted
  }

  tab.click("Miles off!")
  light(tab, :truth)
  for _ in 0..10 { tab.press_in("Attacker 9", "shift+left") }
  for (key, wanted) in [("right", "10.30 m onside"), ("left", "10.40 m onside")] {
    tab.press_in("No. 9 is", key)
    expect reading(tab, "No. 9 is") == wanted
  }
}

test "a short drag of a stretched slider goes a short way, and can come back" {
  set_time_limit(120s)
  tab = open_with_the_assistant_far_upfield()
  tab.resize(1400, 900)
  middle = tab.bounding_box("Assistant is").height / 2.0
  tab.point_at("Assistant is", 8.0, middle)
  tab.pointer_down()
  for x in 9..=18 { tab.point_at("Assistant is", F64(x), middle) }
  expect -1850 < (tab.value("Assistant is").to_int() else panic("it's a number")) < -1350
  for x in reverse 8..18 { tab.point_at("Assistant is", F64(x), middle) }
  tab.pointer_up()
  expect reading(tab, "Assistant is") == "18.50 m upfield"
}
