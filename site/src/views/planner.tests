import test_tabs { css, open_tab, role, wait }
import ../helpers {
  add_calls, copied_scene, edit_sample_evening, edited_evening, listed, open_sample_evening,
  sample_evening, walk_to,
}
import ../rules/lessons { Lesson }

with test_tabs

test "an empty evening says how to begin" {
  tab = open_tab("/")
  expect listed(tab) == [] and tab.has_text(css(".planner"), "press “Add to evening”")
}

test "the calls are listed in order, with their outcomes, and changing A changes none of them" {
  tab = open_sample_evening()
  tab.press_in("Attacker 9", "shift+right")
  tab.click("Add to evening")
  expect listed(tab) == sample_evening + ["My setup"]
  expect tab.texts(css(".entry .call")) == [
    "Wrongly flagged", "Offside missed", "Wrongly flagged", "Rightly played on",
    "Rightly played on", "Rightly flagged",
  ]
}

test "an answered question is added as it's showing, and a hidden one can't be" {
  tab = open_tab("/")
  tab.click("Dead level")
  tab.click("Quiz")
  expect not tab.is_visible("Add to evening")
  tab.click("Onside")
  tab.click("Add to evening")
  tab.press_in("Attacker 9", "right")
  tab.click("Add to evening")
  expect listed(tab) == ["Dead level", "My setup"]
  expect tab.texts(css(".entry .call")) == ["Rightly played on", "Rightly flagged"]
}

test "a full list refuses another call, and says so" {
  full = "The evening is full, at 20 calls. Remove one first."
  tab = open_tab("/")
  for _ in 0..20 { tab.click("Add to evening") }
  expect not tab.is_visible(full)
  tab.click("Own half")
  tab.click("Add to evening")
  expect tab.is_visible(full) and listed(tab) == List.filled(20, "Miles off!")
}

test "a rename, a move and a removal are a step each, and Undo here leaves A alone" {
  tab = open_sample_evening()
  edit_sample_evening(tab)
  expect listed(tab) == edited_evening
  for _ in 0..3 {
    expect listed(tab) != sample_evening
    tab.click("Undo")
    tab.click("Explore")
    expect copied_scene(tab) == Lesson.two_wrongs.scene()
  }

  expect listed(tab) == sample_evening
  for _ in 0..3 { tab.press("ctrl+shift+z") }
  expect listed(tab) == edited_evening and tab.is_disabled("Redo")
  for _ in 0..8 { tab.press("ctrl+z") }
  expect listed(tab) == [] and tab.is_disabled("Undo")
}

test "a blank name or a long one is refused, and neither that nor the same name is a step" {
  tab = open_tab("/")
  add_calls(tab, ["Dead level"])
  tab.click("Evening")
  for name in ["   ", "a".repeat(41)] {
    tab.click("Rename: Dead level")
    tab.type("Name", name)
    tab.press("enter")
    expect tab.is_visible("A name needs 1 to 40 characters.")
    tab.press("escape")
    expect tab.is_focused("Rename: Dead level") and listed(tab) == ["Dead level"]
  }

  tab.click("Rename: Dead level")
  tab.click("Save")
  tab.click("Undo")
  expect listed(tab) == []
}

test "a call opens as A, which Undo in Explore takes back without touching the list" {
  tab = open_sample_evening()
  tab.click("Evening")
  tab.click("Open as A: A blink late")
  expect tab.is_visible("From above") and copied_scene(tab) == Lesson.blink_late.scene()
  tab.click("Undo")
  expect copied_scene(tab) == Lesson.two_wrongs.scene() and listed(tab) == sample_evening
}

test "by keyboard, one of two like calls takes A's setup and keeps its name, and the other goes" {
  tab = open_tab("/")
  add_calls(tab, ["Miles off!", "Miles off!"])
  tab.click("The one that got away")
  tab.press_in("Explore", "end")
  walk_to(tab, css("li:nth-child(2) [aria-label^='Replace']"))
  tab.press("enter")
  expect tab.texts(css(".entry .call")) == ["Wrongly flagged", "Offside missed"]
  walk_to(tab, css("li:nth-child(1) [aria-label^='Remove']"), key: "shift+tab")
  tab.press("enter")
  expect tab.count(css(".planner:focus-within")) == 1
  expect listed(tab) == ["Miles off!"] and tab.texts(css(".entry .call")) == ["Offside missed"]
}

test "a drag past several calls is one step" {
  tab = open_sample_evening()
  tab.click("Evening")
  tab.drag("Move Miles off!", "Move Two wrongs")
  expect listed(tab) == sample_evening[1..] + ["Miles off!"]
  tab.click("Undo")
  expect listed(tab) == sample_evening
}

test "the list fits a phone, and a call from its foot opens at the top of Explore" {
  set_time_limit(120s)
  tab = open_sample_evening()
  tab.resize(360, 740)
  wait(1m)
  tab.click("Evening")
  tab.click("Rename: Two wrongs")
  tab.type("Name", "W".repeat(40))
  tab.press("enter")
  expect not tab.overflows_horizontally(css("html, [role='tablist'], .entry"))
  tab.click("Open as A: {"W".repeat(40)}")
  expect tab.bounding_box(role(:tab, "Explore")).y > 0.0
}
