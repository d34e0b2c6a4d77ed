import test_tabs { css, open_tab }
import ../helpers { amounts, click_each, light, open_scene, read_length }
import ../rules/samples { many_scenes }

with test_tabs

test "the working of the first scene" {
  tab = open_tab("/")
  expect amounts(tab) == ["−0.40 m", "+1.50 m", "+1.80 m", "+2.90 m"]
  expect tab.texts(css(".outcome"))
    == ["Wrongly flagged. No. 9 is 0.40 m onside, but looks 2.90 m offside."]
  expect tab.texts(css(".term")) == ["1.50 m out × 10.00 m beyond ÷ 10.00 m away +1.50 m"]
  light(tab, :truth)
  expect tab.texts(css(".term"))
    == ["No. 9, from halfway +31.60 m", "Less the line, from halfway −32.00 m"]
  light(tab, :glance)
  expect tab.texts(css(".term"))
    == ["No. 9 runs 7.0 m/s × 0.20 s +1.40 m", "The line, as it’s seen, moves upfield +0.40 m"]
  expect tab.texts(css(".moment")) == ["0.20 s after the kick"]
}

test "the verdicts on a level attacker and a missed one" {
  tab = open_tab("/")
  tab.click("Dead level")
  expect tab.texts(css(".outcome"))
    == ["Rightly played on. No. 9 is level, so onside, and looks level, so onside."]
  tab.press_in("Attacker 9", "right")
  expect tab.texts(css(".outcome strong")) == ["Rightly flagged."]
  tab.click("The one that got away")
  expect tab.texts(css(".outcome"))
    == ["Offside missed. No. 7 is 0.80 m offside, but looks 0.56 m onside."]
}

test "the bars run end to end, and finish where the apparent margin does" {
  tab = open_tab("/")
  [truth, angle, glance, apparent] =
    tab.bounding_boxes(css(".bar")) else panic("expected four bars")
  expect (truth.x + truth.width).is_near(apparent.x, 0.1) and angle.x.is_near(truth.x, 0.1)
  expect glance.x.is_near(angle.x + angle.width, 0.1)
  expect (glance.x + glance.width).is_near(apparent.x + apparent.width, 0.1)
}

test "the figures and the verdict on the page are the working's, on generated scenes" {
  set_time_limit(120s)
  scenes = many_scenes(count: 40)
  expect Set.of(scenes.map(it => work_out(it).outcome())).size == 4
  for scene in scenes {
    tab = open_scene(scene)
    [truth, angle, glance, apparent] = amounts(tab).map(read_length) else panic("expected four")
    expect Working { truth, angle, glance, apparent } == work_out(scene)
    verdict = match (truth > 0, apparent > 0) {
      (false, false) => "Rightly played on."
      (false, true) => "Wrongly flagged."
      (true, false) => "Offside missed."
      (true, true) => "Rightly flagged."
    }

    expect tab.texts(css(".outcome strong")) == [verdict]
    tab.close()
  }
}

test "the sentences for a line that the ball or halfway sets, and for a look that's on time" {
  tab = open_tab("/")
  tab.click("Behind the ball")
  light(tab, :truth)
  expect tab.is_visible(
    "The ball is nearer the goal than the second-last defender, so it sets the line."
  )
  light(tab, :angle)
  expect tab.is_visible(
    "The assistant is 5.40 m upfield of the line, and sights through the ball. No. 9 is 10.00 m nearer the touchline."
  )
  light(tab, :glance)
  expect tab.is_visible(
    "The assistant looks just as the ball is played, so nobody has time to move."
  )
  tab.click("Own half")
  tab.press_in("Assistant", "shift+right")
  light(tab, :angle)
  expect tab.is_visible(
    "The assistant is 1.00 m goal-side of the line, but goes by the painted halfway line."
  )
  click_each(tab, ["Dead level", "Quiz", "Give the room a clue"])
  expect tab.is_visible("The assistant was in line, and looked on time.")
}
