import test_tabs { BrowserTab, css, open_tab }
import ../helpers { carry, from_metres, open_scene, overhead, place_of, points_of }
import ../rules/pitch { Spot }
import ../rules/samples { many_scenes, sample }
import ../rules/scene { Assistant, Eye, Player }
import ../rules/working { work_out }

with test_tabs

fn is_assistant_in_shade(tab: BrowserTab) -> Bool {
  is_assistant_on(tab, "path.good") or is_assistant_on(tab, "path.lucky")
}

fn is_assistant_on(tab: BrowserTab, shade: Str) -> Bool {
  is_inside(points_of(tab, shade), place_of(tab, "Assistant"))
}

fn is_inside(shade: [Point], at: Point) -> Bool {
  for corners in shade.chunks(5) {
    if corners[0].x < at.x < corners[2].x and corners[2].y < at.y < corners[0].y { return true }
  }

  false
}

test "the call goes wrong just as the assistant walks out of the shade" {
  tab = open_tab("/")
  tab.click("The wrong angle")
  tab.click("Where to stand")
  tab.type("Assistant is", "100")
  expect is_assistant_in_shade(tab) and tab.is_visible("Rightly played on.")
  tab.press_in("Assistant", "right")
  expect not is_assistant_in_shade(tab) and tab.is_visible("Wrongly flagged.")

  // From a metre further back, 1.10 m × 10 ÷ 11 is exactly the metre that he has to spare.
  for _ in 0..2 { tab.press("down") }
  expect is_assistant_in_shade(tab) and tab.is_visible("Rightly played on.")
  tab.click("Where to stand")
  expect tab.count(css(".good, .lucky, .wrong")) == 0
}

test "it says so when no place will do" {
  tab = open_tab("/")
  tab.click("Own half")
  tab.click("Where to stand")
  expect not points_of(tab, "path.lucky").is_empty()

  // He's offside at the kick, and back in his own half by the glance.
  for _ in 0..2 { tab.press_in("Attacker 9", "shift+right") }
  tab.type("Attacker 9’s run", "-800")
  expect advice(tab) == [no_good_place]
  expect points_of(tab, "path.good").is_empty() and points_of(tab, "path.lucky").is_empty()
}

test "the shading keeps up with a drag" {
  tab = open_tab("/")
  tab.click("Where to stand")
  carry(tab, "Attacker 9", 31.0, 19.0)
  expect not is_assistant_in_shade(tab)
  route = List.filled_by(20, step => from_metres(tab, 31.0 + F64(step) / 10.0, 19.0))
  for to in route { tab.point_at(overhead(), to.x, to.y) }
  expect is_assistant_in_shade(tab)
}

test "an assistant who's in line and on time is in the shade in every lane" {
  tab = open_tab("/")
  tab.click("Dead level")
  tab.click("Where to stand")
  for key in ["up", "down", "down", "down", "down", "down"] {
    tab.press_in("Assistant", key)
    expect is_assistant_in_shade(tab)
  }
}

test "every place in every lane is shaded by its call, when the lucky ones are in two parts" {
  set_time_limit(120s)
  var scene = sample(Assistant { eye: Eye { x: 3600 }, speed: 300, delay: each(0, 200) })
  scene.play.defenders.push(Player { shirt: 5, spot: Spot { x: 3000, y: 3900 } })
  tab = open_scene(scene)
  tab.click("Where to stand")
  (good, lucky) = (points_of(tab, "path.good"), points_of(tab, "path.lucky"))
  expect lucky.chunks(5).list().size == 2 * 6
  corner = from_metres(tab, 0.0, 0.0)
  centimetre = (from_metres(tab, 1.0, 0.0).x - corner.x) / 100.0
  for back in 50..=300 by 50 {
    var is_right = List<Bool>()
    for x in 0..=5250 by 10 {
      scene.assistant.eye = Eye { x, back }
      is_right.push(work_out(scene).is_right())
    }

    // The offside line is at place 360.
    for place in 0..=525 {
      way = is_right[min(place, 360)..max(place, 360) + 1]
      is_good = (place - 360).abs() <= 20 and not way.has(false)
      at = corner + points.point(place * 10, back) * centimetre
      expect is_inside(good, at) == is_good
      expect is_inside(lucky, at) == (is_right[place] and not is_good)
    }
  }
}

test "a running assistant who gets it wrong isn't in the shade at the glance" {
  tab = open_tab("/")
  tab.click("A blink late")
  tab.click("Where to stand")
  tab.type("Assistant is", "-150")
  tab.click("Glance")
  expect tab.is_visible("Wrongly flagged.")
  expect not is_assistant_in_shade(tab)
  tab.type("Assistant is", "-200")
  expect is_assistant_in_shade(tab) and tab.is_visible("Rightly played on.")
}

test "at any moment of any scene, the assistant stands on the colour of the call" {
  set_time_limit(120s)
  for scene in many_scenes(count: 30) {
    tab = open_scene(scene)
    tab.click("Where to stand")
    for time in [-500, 0, Int(scene.assistant.delay), 1500] {
      tab.type("Scrub through the pass", "{time}")
      expect is_assistant_in_shade(tab) == work_out(scene).is_right()

      // The pink lies under the other two.
      expect is_assistant_on(tab, "path.wrong")
    }

    tab.close()
  }
}

fn advice(tab: BrowserTab) -> List<Text> { tab.texts(css(".advice")) }

const no_good_place = "No good place: even in line, the glance is too late."

test "while the shading is on, a sentence gives the good stretch of the assistant's own lane" {
  tab = open_tab("/")
  tab.click("The wrong angle")
  expect advice(tab) == []
  tab.click("Where to stand")
  expect advice(tab) == ["Good from 2.00 m upfield to 1.00 m goal-side."]
  for _ in 0..2 { tab.press_in("Assistant", "down") }
  expect advice(tab) == ["Good from 2.00 m upfield to 1.10 m goal-side."]
  tab.click("Behind the ball")
  expect advice(tab) == ["Good from 2.00 m upfield to 2.00 m goal-side."]
  tab.click("Dead level")
  expect advice(tab) == ["Good from 2.00 m upfield to in line."]
  tab.click("Two wrongs")
  expect advice(tab) == [no_good_place]
}

test "it says so when a single step either way would be wrong" {
  // He's level with two defenders, one nearer than him and one further.
  var scene = sample(Assistant { eye: Eye { x: 3000 } })
  scene.play.attackers[0].spot.x = 3600
  scene.play.defenders[0].spot.x = 3600
  expect words.advice(scene, :centimetres) == "Good only in line."
}

test "each setup in Compare has its own sentence, and so does an answered question" {
  tab = open_tab("/")
  tab.click("Where to stand")
  tab.click("Compare")
  expect advice(tab) == [no_good_place, "Good from 2.00 m upfield to 0.40 m goal-side."]
  tab.click("Quiz")
  expect advice(tab) == []
  tab.click("Onside")
  expect advice(tab) == [no_good_place]
}

test "two wrongs make a right call, from a place that's only lucky" {
  tab = open_tab("/")
  tab.click("Two wrongs")
  tab.click("Where to stand")
  expect is_assistant_on(tab, "path.lucky") and points_of(tab, "path.good").is_empty()
  expect tab.is_visible("Rightly played on.")
}

test "on a phone the key is inside the picture and below the shading, and the sentence fits" {
  set_time_limit(120s)
  tab = open_tab("/")
  tab.resize(360, 740)
  tab.click("Where to stand")
  expect tab.texts(css(".legend text")) == ["Good place", "Right by luck", "Wrong call"]
  for control in ["Explore", "Wide", "Compare"] {
    tab.click(control)
    picture = tab.bounding_boxes(overhead())[0]
    lanes = tab.bounding_boxes(css("path.wrong"))[0]
    expect tab.bounding_boxes(css(".legend"))[0].y >= lanes.y + lanes.height

    // After its backing come three swatches, each with its words.
    var edge = picture.x
    for part in tab.bounding_boxes(css(".legend > *"))[1..7] {
      expect part.x > edge
      edge = part.x + part.width
    }

    expect edge < picture.x + picture.width
    expect not tab.overflows_horizontally(css("html, .advice"))
  }
}
