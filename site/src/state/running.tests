import test_tabs { css, open_tab, wait }
import ../helpers {
  add_calls, amounts, click_each, copied_scene, link_to_evening, listed, open_sample_evening,
  run_the_evening, shown_scores, walk_to,
}
import ../rules/calls { Call }
import ../rules/lessons { Lesson }

with test_tabs

test "an empty evening can't be run" {
  tab = open_tab("/")
  tab.click("Quiz")
  expect tab.is_disabled("Run the evening")
}

test "a run has its own scores, and Done goes back to the ordinary quiz as it was" {
  tab = open_sample_evening()
  tab.click("Quiz")
  tab.click("Offside")
  if each(true, false) { tab.click("Next call") }
  (ordinary, figures) = (copied_scene(tab), amounts(tab))
  tab.click("Run the evening")
  expect shown_scores(tab) == ["0 of 0", "0 of 0"]
  click_each(tab, ["Onside", "Next call", "Skip", "Onside", "End the run"])
  expect shown_scores(tab) == ["2 of 2", "0 of 2"] and tab.is_disabled("Copy link")
  tab.click("Done")
  expect shown_scores(tab) == ["0 of 1", "1 of 1"] and tab.is_focused(css("#quiz-heading"))
  expect copied_scene(tab) == ordinary and amounts(tab) == figures
}

test "returning to Quiz carries on, whatever has happened to A and the list" {
  tab = open_sample_evening()
  run_the_evening(tab)
  asked = tab.screen()
  click_each(tab, ["Explore", "Own half", "Kick", "Evening", "Remove: Miles off!", "Quiz"])

  expect tab.screen() == asked and copied_scene(tab) == Lesson.miles_off.scene()
  click_each(tab, ["Onside", "Explore", "Dead level", "Quiz"])
  tab.press_in("Attacker 9", "shift+right")
  expect amounts(tab)[0] == "+0.60 m" and tab.is_visible("Call 1 of 5: Miles off!")
  expect tab.is_visible("The room is right! He was 0.40 m onside.")
  expect shown_scores(tab) == ["1 of 1", "0 of 1"]
}

test "the keyboard is led through a run, and can pass an answer on its way to Evening" {
  tab = open_tab("/")
  for _ in 0..2 { tab.press_in("Add to evening", "enter") }
  tab.click("Quiz")
  for control in ["Run the evening", "Skip"] {
    walk_to(tab, control)
    tab.press("enter")
    expect tab.is_focused(css(".question h2"))
  }

  walk_to(tab, "Offside")
  tab.press("enter")
  expect tab.is_focused("See the debrief")
  tab.press_in("Quiz", "left")
  for _ in 0..2 { tab.press("right") }
  expect tab.is_focused("Evening")
  tab.press("left")
  walk_to(tab, "See the debrief")
  tab.press("enter")
  expect tab.is_focused(css(".debrief h2"))
  walk_to(tab, "Done")
  tab.press("enter")
  expect tab.is_focused(css(".question h2"))
}

test "an evening's link leaves a run as it is, and no key lights a step in its debrief" {
  names: List<Text> = ["Miles off!", "Dead level", "Two wrongs"]
  tab = open_tab("/")
  add_calls(tab, names)
  run_the_evening(tab)
  tab.click("Skip")
  tab.visit(link_to_evening([Call(Lesson.own_half.scene())]))
  expect listed(tab) == ["Own half"]
  tab.click("Quiz")
  expect tab.is_visible("Call 2 of 3")
  tab.click("End the run")
  expect tab.texts(css(".debrief .name")) == names
  tab.press("3")
  tab.click("Explore")
  expect tab.count(css(".lit.step-angle")) == 1
  click_each(tab, ["Quiz", "Done", "Run the evening"])
  expect tab.is_visible("Call 1 of 1")
}

test "a replay that's stopped in the debrief leaves the pictures at the glance" {
  tab = open_tab("/")
  click_each(tab, ["Add to evening", "Quiz", "Run the evening", "Skip"])
  tab.press("p")
  wait(300ms)
  tab.press("p")
  tab.click("Explore")
  expect tab.texts(css(".moment")) == ["0.20 s after the kick"]
}
