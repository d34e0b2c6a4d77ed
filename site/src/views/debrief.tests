import test_tabs { BrowserTab, css, open_tab }
import ../helpers {
  amounts, debrief_rows, link_to_evening, open_sample_evening, run_the_evening, shown_scores,
}
import ../rules/calls { Call }
import ../rules/lessons { Lesson }

with test_tabs

fn reply(tab: BrowserTab, replies: [Str]) {
  for index, control in replies {
    tab.click(control)
    if control == "Skip" { continue }
    tab.click(if index == replies.size - 1 { "See the debrief" } else { "Next call" })
  }
}

fn debrief_sample_evening() -> BrowserTab {
  tab = open_sample_evening()
  run_the_evening(tab)
  reply(tab, ["Offside", "Offside", "Skip", "Onside", "Offside"])
  tab
}

test "the debrief has both scores and a row for each call" {
  tab = debrief_sample_evening()
  expect shown_scores(tab) == ["2 of 4", "2 of 4"]
  expect debrief_rows(tab) == [
    "Miles off! Offside, wrong −0.40 m Wrongly flagged Needs both",
    "The one that got away Offside, right +0.80 m Offside missed Get in line",
    "A blink late Skipped −1.00 m Wrongly flagged Look on time",
    "Dead level Onside, right 0.00 m Rightly played on",
    "Two wrongs Offside, wrong −0.50 m Rightly played on",
  ]
  tab.click("Done")
  expect shown_scores(tab) == ["0 of 0", "0 of 0"]
}

test "only an answer gets a call's red or green, and a skipped one is neutral" {
  tab = debrief_sample_evening()
  expect tab.texts(css(".mark.call:not(.right)")) == ["Offside, wrong", "Offside, wrong"]
  expect tab.texts(css(".mark.call.right")) == ["Offside, right", "Onside, right"]
  expect tab.texts(css(".mark.skipped")) == ["Skipped"]
}

test "the missed ones are asked again, in order and unnamed, until none is left" {
  tab = debrief_sample_evening()
  tab.click("Ask the missed ones")
  expect tab.is_visible("Call 1 of 3") and not tab.screen().contains("Miles off!")
  reply(tab, ["Onside", "Onside", "Onside"])
  expect tab.texts(css(".debrief .name")) == ["Miles off!", "A blink late", "Two wrongs"]
  expect shown_scores(tab) == ["3 of 3", "1 of 3"] and not tab.is_visible("Ask the missed ones")
}

test "either cure will do for two small errors that only add up to a wrong call" {
  tab = open_tab("/")
  tab.click("The wrong angle")
  tab.press("4")
  tab.type("Assistant is", "80")
  tab.type("Delay", "100")
  expect amounts(tab) == ["−1.00 m", "+0.80 m", "+0.70 m", "+0.50 m"]
  tab.click("Add to evening")
  tab.click("Dead level")
  run_the_evening(tab)
  tab.click("End the run")
  expect shown_scores(tab) == ["0 of 0", "0 of 0"]
  expect debrief_rows(tab) == ["My setup Skipped −1.00 m Wrongly flagged Either would do"]
}

test "the longest run, with the widest names, fits a phone and has all of its rows" {
  set_time_limit(120s)
  call = Call { name: "W".repeat(40), scene: Lesson.miles_off.scene() }
  tab = open_tab(link_to_evening(List.filled(20, call)))
  tab.resize(360, 740)
  for control in ["Quiz", "Run the evening", "Onside", "End the run"] {
    tab.click(control)
    expect not tab.overflows_horizontally(css("html, .answer, .debrief > *, .debrief td"))
  }

  expect debrief_rows(tab).size == 20

  // That button is several screens down, and what it leads to has to be in view.
  tab.click("Ask the missed ones")
  expect tab.bounding_box(css(".touchline")).y > 0.0
  tab.click("Onside")
  expect tab.bounding_box(css(".answer")).y > 0.0
}
