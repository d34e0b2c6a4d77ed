import test_tabs { css, open_tab, role }
import ./helpers { amounts, light, open_scene }
import ./rules/lessons { Lesson }
import ./rules/pitch { Spot }
import ./rules/scene { Eye }

with test_tabs

test "a scene's players are drawn" {
  tab = open_tab("/")
  expect tab.texts(css(".overhead .kit-attacker")) == ["10", "9", "7"]
  tab.click("Own half")
  expect tab.texts(css(".overhead .kit-attacker")) == ["10", "9"]
  expect tab.texts(css(".overhead .kit-defender")) == ["3", "5"]
}

test "the keys do what the help says" {
  tab = open_tab("/")
  tab.click("Help")
  expect tab.has_text(role(:dialog), "Light up the late glance")
  tab.click("Close")
  tab.press("3")
  expect tab.texts(css(".lit .amount")) == ["+1.80 m"]
  tab.press("s")
  expect tab.is_visible("Good place")
  tab.press_in("Attacker 9", "shift+right")
  tab.press("ctrl+z")
  expect amounts(tab)[0] == "−0.40 m"
  tab.press("ctrl+shift+z")
  expect amounts(tab)[0] == "+0.60 m"
  tab.press("p")
  expect tab.is_visible("Pause")
}

test "the help explains an evening" {
  tab = open_tab("/")
  tab.click("Help")
  expect ["Add to evening", "Run the evening", "debrief"].all(it => tab.has_text(role(:dialog), it))
}

test "the help explains round figures, and lists their key" {
  tab = open_tab("/")
  tab.click("Help")
  expect ["one decimal", "Round figures, on or off"].all(it => tab.has_text(role(:dialog), it))
}

test "the help explains other tabs, edges and sliders" {
  tab = open_tab("/")
  tab.click("Help")
  for words in ["Every tab shows the same list", "stops altogether", "keeps its scale"] {
    expect tab.has_text(role(:dialog), words)
  }
}

test "every screen fits a phone" {
  tab = open_tab("/")
  tab.resize(360, 740)
  for control in ["Explore", "Compare", "Quiz", "Onside", "Evening"] {
    tab.click(control)
    expect not tab.overflows_horizontally(css("html, figcaption, .key"))
  }
}

test "random use breaks nothing" {
  set_time_limit(120s)
  open_tab("/").run_random_steps(80)
}

test "a pile of players under the assistant's nose, or in the far corner, can still be drawn" {
  spot = each(Spot { x: 0, y: 0 }, Spot { x: 5250, y: 0 }, Spot { x: -2500, y: 6800 })
  var scene = Lesson.miles_off.scene()
  scene.assistant.eye = Eye { x: 0, back: 50 }
  scene.play.attackers[0].spot = spot
  scene.play.defenders[1].spot = spot
  scene.play.ball = spot
  tab = open_scene(scene)
  expect tab.has_text(css(".stories"), "your own setup")
  for key in ["1", "2", "3", "4", "s"] {
    tab.press(key)
    expect tab.count(css(".picture .measure")) >= 2
    expect tab.count(css("[d*='NaN'], [d*='inf' i], [transform*='NaN']")) == 0
  }
}

test "moving the focus changes nothing, on any screen" {
  set_time_limit(120s)
  tab = open_tab("/")

  // After the copy only B has anything to undo, so it shows which setup Undo and Copy link act on.
  for control in ["Explore", "Compare", "Copy from A", "Quiz", "Onside"] {
    tab.click(control)
    before = (tab.screen(), tab.texts(css(".selected")))
    tab.focus("Help")
    for key in ["tab", "shift+tab"] {
      loop {
        tab.press(key)
        expect (tab.screen(), tab.texts(css(".selected"))) == before
        if tab.is_focused("Help") { break }
      }
    }
  }
}

test "the example in README.md runs as it's shown" {
  tab = open_tab("/")
  tab.click("Miles off!")
  expect amounts(tab) == ["−0.40 m", "+1.50 m", "+1.80 m", "+2.90 m"]
  expect tab.texts(css(".outcome"))
    == ["Wrongly flagged. No. 9 is 0.40 m onside, but looks 2.90 m offside."]
  tab.click("Get in line")
  expect amounts(tab) == ["−0.40 m", "0.00 m", "+1.80 m", "+1.40 m"]
  expect tab.texts(css(".outcome strong")) == ["Wrongly flagged."]
  light(tab, :glance)
  tab.click("Look on time")
  expect amounts(tab) == ["−0.40 m", "0.00 m", "0.00 m", "−0.40 m"]
  expect tab.texts(css(".outcome strong")) == ["Rightly played on."]
}
