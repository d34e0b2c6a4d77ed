import test_tabs { css, open_tab }
import ../helpers { amounts, carry, drawn_at, light }

with test_tabs

test "varying the angle leaves the true margin alone" {
  tab = open_tab("/")
  tab.click("The wrong angle")
  tab.type("Assistant is", "-200")
  expect amounts(tab) == ["−1.00 m", "−2.00 m", "0.00 m", "−3.00 m"]
  expect drawn_at(tab, "Assistant") == "30.0, -1.0"
  tab.type("No. 9 infield", "400")
  expect amounts(tab) == ["−1.00 m", "+1.00 m", "0.00 m", "0.00 m"]
  expect tab.texts(css(".working .reading")) == ["2.00 m upfield", "4.00 m"]
}

test "varying the true margin moves the attacker" {
  tab = open_tab("/")
  light(tab, :truth)
  tab.type("No. 9 is", "120")
  expect amounts(tab) == ["+1.20 m", "+1.50 m", "+1.80 m", "+4.50 m"]
  tab.click("Make it level")
  expect drawn_at(tab, "Attacker 9") == "32.0, 19.0"
}

test "varying the glance takes the pictures with it" {
  tab = open_tab("/")
  light(tab, :glance)
  tab.type("Delay", "400")
  tab.type(css(".working [aria-label='Attacker 9’s run']"), "500")
  tab.type(css(".working [aria-label='Defender 3’s run']"), "100")
  expect amounts(tab) == ["−0.40 m", "+1.50 m", "+1.20 m", "+2.30 m"]
  expect drawn_at(tab, "Attacker 9") == "33.6, 19.0"
}

test "in line and on time, there's no error" {
  tab = open_tab("/")
  light(tab, :apparent)
  tab.click("Get in line")
  tab.click("Look on time")
  expect amounts(tab) == ["−0.40 m", "0.00 m", "0.00 m", "−0.40 m"]
  tab.click("Behind the ball")
  tab.click("Get in line")
  expect amounts(tab) == ["−0.90 m", "0.00 m", "0.00 m", "−0.90 m"]
}

test "a slider starts from a margin or an offset that's beyond its usual range" {
  tab = open_tab("/")
  carry(tab, "Assistant", 20.0, -1.0)
  tab.pointer_up()
  tab.press_in("Assistant is", "right")
  expect drawn_at(tab, "Assistant") == "20.1, -1.0"
  light(tab, :truth)
  carry(tab, "Attacker 9", 38.0, 19.0)
  tab.pointer_up()
  tab.press_in("No. 9 is", "left")
  expect amounts(tab)[0] == "+5.90 m"
}
