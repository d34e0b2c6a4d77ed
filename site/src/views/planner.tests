import test_tabs { css, open_tab }
import ../helpers { listed, open_the_five, the_five }

with test_tabs

test "an empty evening says how to begin" {
  tab = open_tab("/")
  expect listed(tab) == [] and tab.has_text(css(".planner"), "press “Add to evening”")
}

test "the calls are listed in order, with their outcomes, and changing A changes none of them" {
  tab = open_the_five()
  tab.press_in("Attacker 9", "shift+right")
  tab.click("Add to evening")
  expect listed(tab) == the_five + ["My setup"]
  expect tab.texts(css(".entry .call")) == [
    "Wrongly flagged", "Offside missed", "Wrongly flagged", "Rightly played on",
    "Rightly played on", "Rightly flagged",
  ]
}

test "an answered question is added as it's showing, and a hidden one can't be" {
  tab = open_tab("/")
  tab.click("Dead level")
  tab.click("Quiz")
  expect not tab.is_visible("Add to evening")
  tab.click("Onside")
  tab.click("Add to evening")
  tab.press_in("Attacker 9", "right")
  tab.click("Add to evening")
  expect listed(tab) == ["Dead level", "My setup"]
  expect tab.texts(css(".entry .call")) == ["Rightly played on", "Rightly flagged"]
}

test "a full list refuses another call, and says so" {
  full = "The evening is full, at 20 calls. Remove one first."
  tab = open_tab("/")
  for _ in 0..20 { tab.click("Add to evening") }
  expect not tab.is_visible(full)
  tab.click("Own half")
  tab.click("Add to evening")
  expect tab.is_visible(full) and listed(tab) == List.filled(20, "Miles off!")
}
