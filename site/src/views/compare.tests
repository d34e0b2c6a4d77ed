import test_tabs { css, open_tab }
import ../helpers { amounts, receiver_in }

with test_tabs

test "B starts as A with a perfect assistant" {
  tab = open_tab("/")
  tab.click("Compare")
  expect tab.texts(css("tbody tr")) == [
    "True margin −0.40 m −0.40 m 0.00 m",
    "Out of line +1.50 m 0.00 m −1.50 m",
    "Late glance +1.80 m 0.00 m −1.80 m",
    "Apparent margin +2.90 m −0.40 m −3.30 m",
  ]
  expect tab.texts(css(".call")) == ["Wrongly flagged", "Rightly played on"]
  tab.click("Apparent margin")
  expect tab.texts(css(".moment")) == ["At each one’s glance"]
  expect tab.texts(css(".touchline .key b"))
    == ["Now looks 2.90 m offside", "Now looks 0.40 m onside"]
}

test "each setup is changed by itself, and B is kept once it has been changed" {
  tab = open_tab("/")
  tab.click("Compare")
  tab.click("Explore")
  tab.click("The wrong angle")
  tab.click("Compare")
  tab.type(css(".vary-b [aria-label='Assistant is']"), "-100")
  tab.press_in(receiver_in(:a), "right")
  expect tab.texts(css("tbody tr"))[..2]
    == ["True margin −0.90 m −1.00 m −0.10 m", "Out of line +3.00 m −1.00 m −4.00 m"]
  tab.click("Explore")
  expect amounts(tab) == ["−0.90 m", "+3.00 m", "0.00 m", "+2.10 m"]
  tab.click("Dead level")
  tab.click("Compare")
  expect tab.texts(css("tbody tr"))[3] == "Apparent margin 0.00 m −2.00 m −2.00 m"
}

test "a setup can be a teaching scene, or a copy of the other" {
  tab = open_tab("/")
  tab.click("Compare")
  tab.type("Scene for B", "Own half")
  expect tab.texts(css("tbody tr"))[3] == "Apparent margin +2.90 m +1.40 m −1.50 m"
  tab.click("Copy from B")
  expect tab.texts(css("tbody tr"))[3] == "Apparent margin +1.40 m +1.40 m 0.00 m"
}

test "the table's last column isn't cut off" {
  tab = open_tab("/")
  tab.resize(each(1280, 390), 800)
  tab.click("Compare")
  (panel, cell) = (tab.bounding_box(css(".workings")), tab.bounding_box(css("td", text: "−3.30 m")))
  expect cell.x + cell.width < panel.x + panel.width
}

test "B and its past are kept, even when it looks just as it was first suggested" {
  tab = open_tab("/")
  tab.click("Dead level")
  tab.click("Compare")
  tab.press_in(receiver_in(:b), "right")
  tab.click("Copy from A")
  tab.click("Explore")
  tab.click("Own half")
  tab.click("Compare")
  expect tab.value("Scene for B") == "dead_level"
  tab.press_in(receiver_in(:b), "enter")
  tab.click("Undo")
  expect tab.texts(css("tbody tr"))[0] == "True margin −1.00 m +0.10 m +1.10 m"
}

test "B can be made A with a perfect assistant again, as one step" {
  tab = open_tab("/")
  tab.click("The wrong angle")
  tab.click("Compare")
  tab.type("Scene for B", "Own half")
  tab.click("A, seen perfectly")
  expect tab.texts(css("tbody tr")) == [
    "True margin −1.00 m −1.00 m 0.00 m",
    "Out of line +3.00 m 0.00 m −3.00 m",
    "Late glance 0.00 m 0.00 m 0.00 m",
    "Apparent margin +2.00 m −1.00 m −3.00 m",
  ]
  tab.click("Undo")
  expect tab.value("Scene for B") == "own_half"
}
