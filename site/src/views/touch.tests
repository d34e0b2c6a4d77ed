// Fingers on the sliders, on a phone.
import random
import test_tabs { BrowserTab, css, open_blank_tab }
import ../helpers { amounts, click_each, copied_scene }
import ../rules/lessons { Lesson }

with test_tabs

fn open_phone() -> BrowserTab {
  tab = open_blank_tab()
  tab.add_touch_screen()
  tab.resize(390, 700)
  tab.visit("/")
  tab
}

// Puts a finger down at some share of a slider's width, and moves it by so many pixels.
fn swipe(tab: BrowserTab, slider: Str, share: F64, across: F64, down: F64) {
  box = tab.bounding_box(slider)
  (x, y) = (box.width * share, box.height / 2.0)
  tab.finger_down(slider, x, y)
  tab.finger_move(slider, x + across, y + down)
  tab.finger_up()
}

const miles_off: List<Text> = ["−0.40 m", "+1.50 m", "+1.80 m", "+2.90 m"]

test "a scroll that begins on a slider leaves the setup alone" {
  set_time_limit(120s)
  tab = open_phone()
  tab.hover("Assistant is")
  top = tab.bounding_box("Assistant is").y
  swipe(tab, "Assistant is", 0.1, 0.0, -120.0)
  expect tab.bounding_box("Assistant is").y < top
  expect amounts(tab) == miles_off
    and tab.is_disabled("Undo")
    and tab.value("Assistant is") == "150"
  tab.reload()
  expect amounts(tab) == miles_off
}

test "a tap or a sideways drag sets a slider, as one step that's kept" {
  set_time_limit(120s)
  tab = open_phone()
  if each(true, false) {
    tab.tap("Assistant is")
  } else {
    swipe(tab, "Assistant is", 0.58, -50.0, 4.0)
  }

  moved = amounts(tab)
  expect moved != miles_off
  tab.click("Undo")
  expect amounts(tab) == miles_off and tab.is_disabled("Undo")
  tab.click("Redo")
  tab.reload()
  expect amounts(tab) == moved
}

test "a sideways drag of the pass's slider can go past its end, and is no step for Undo" {
  set_time_limit(120s)
  tab = open_phone()
  tab.click("Glance")

  // The glance is 0.7 s into the slider's 2 s.
  slider = "Scrub through the pass"
  swipe(tab, slider, 0.35, tab.bounding_box(slider).width * 0.65 + 10.0, 0.0)
  expect tab.texts(css(".moment")) == ["1.50 s after the kick"] and tab.is_disabled("Undo")
}

// All that shows, which has each slider's value and whether Undo and Redo are on, and all that's
// kept.
fn everything(tab: BrowserTab) -> List<Text> {
  [tab.screen()] + tab.stored_keys(:local).filter_map(key => tab.stored(:local, key))
}

test "a scroll from any slider on any screen changes nothing" {
  set_time_limit(120s)
  controls: List<Text> = each(
    ["Explore"],
    ["Ball", css(".step-truth > button")],
    ["Assistant", css(".step-glance > button")],
    ["Compare", css(".setup-b summary")],
    ["Quiz", "Onside"],
  )

  // It's tall enough to show every slider. A has a step to undo and one to redo, and B has neither.
  tab = open_phone()
  tab.resize(390, 3000)
  click_each(tab, ["A blink late", "Two wrongs", "Undo"] + controls)
  before = everything(tab)
  var dice = random.new(5)
  for box in tab.bounding_boxes(css("input[type='range']")) {
    page = tab.bounding_box(css("main"))
    x = box.x - page.x + box.width * (0.05 + 0.9 * dice.float())
    y = box.y - page.y + box.height / 2.0
    tab.finger_down(css("main"), x, y)
    tab.finger_move(css("main"), x + F64(dice.below(61) - 30), y + [-80.0, 80.0][dice.below(2)])
    tab.finger_up()
    expect everything(tab) == before

    // On a true diagonal, Chromium both scrolls and goes on moving the thumb.
    (left, top) = ((box.x - page.x).round() + 20.0, y.round())
    tab.finger_down(css("main"), left, top)
    tab.finger_move(css("main"), left + 80.0, top - 80.0)
    tab.finger_up()
    expect everything(tab) == before
  }

  // A B that had been changed would no longer follow A.
  click_each(tab, ["Explore", "Redo"])
  expect copied_scene(tab) == Lesson.two_wrongs.scene()
  click_each(tab, ["Dead level", "Compare"])
  expect tab.value("Scene for B") == "dead_level"
}

test "when fingers on the sliders of A and B are both cancelled, Undo still acts on A" {
  set_time_limit(120s)
  tab = open_phone()
  tab.resize(390, 3000)
  click_each(tab, ["Dead level", "Compare"])
  before = everything(tab)
  for index, side in [".vary-b", ".vary-a"] {
    tab.finger_down(css("{side} [aria-label='Assistant is']"), 20.0, 8.0, finger: index + 1)
  }

  expect everything(tab) != before
  tab.cancel_touch()
  expect everything(tab) == before and tab.is_enabled("Undo")
}
