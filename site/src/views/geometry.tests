import test_tabs { BrowserTab, css, open_tab }
import ../helpers { in_metres, light, link_to, open_scene, place_of, points_of }
import ../rules/samples { crowded, many_scenes }

with test_tabs

fn on_grass(tab: BrowserTab, selector: Str) -> List<Text> {
  points_of(tab, ".overhead {selector}").map(it => in_metres(tab, it))
}

fn measured(tab: BrowserTab) -> Text {
  ends = on_grass(tab, ".uprights")
  "{ends[0]} to {ends[2]}"
}

test "each step lights up its own geometry, in both pictures" {
  tab = open_tab("/")
  expect on_grass(tab, ".true-line") == ["32.0, -3.0", "32.0, 68.0"]
  expect on_grass(tab, ".triangles")[..4]
    == ["33.5, -1.0", "30.5, 19.0", "32.0, 19.0", "32.0, -1.0"]
  expect measured(tab) == "30.5, 19.0 to 32.0, 19.0"
  light(tab, :truth)
  expect tab.count(css(".triangles")) == 0 and measured(tab) == "32.0, 19.0 to 31.6, 19.0"
  light(tab, :glance)
  expect tab.texts(css(".measure")) == ["+1.40 m", "+0.40 m", "+1.40 m", "+0.40 m"]
  light(tab, :apparent)
  expect measured(tab) == "30.1, 19.0 to 33.0, 19.0"
}

test "the line of sight follows the defender through the pass, and the true line stays" {
  tab = open_tab("/")
  tab.type("Scrub through the pass", "500")
  defender = place_of(tab, css(".player-defender-3"))
  expect points_of(tab, ".touchline .sight-line").map(it => it.x) == [defender.x, defender.x]
  expect on_grass(tab, ".true-line") == ["32.0, -3.0", "32.0, 68.0"]
  expect tab.texts(css(".picture .key b"))
    == ["At the kick: 0.40 m onside", "Now looks 5.60 m offside"]
}

test "the line of sight goes with an assistant who's running" {
  tab = open_tab("/")
  tab.click("A blink late")
  light(tab, :glance)
  expect on_grass(tab, ".earlier-sight") == ["32.0, -1.0", "32.0, 68.0"]
  expect on_grass(tab, ".sight-line") == ["31.1, -1.0", "31.1, 68.0"]
}

// It goes by where the browser draws them, and not by the room that was allowed for them.
fn expect_labels_clear(tab: BrowserTab, picture: Str, players: Str) {
  labels = tab.bounding_boxes(css("{picture} .measure rect"))
  others = tab.bounding_boxes(css("{picture} :is({players})"))
  for index, label in labels {
    expect others.all(it => not label.overlaps(it))
    expect labels[..index].all(it => not label.overlaps(it))
  }
}

test "in a crowd, no step's label covers a player in either picture" {
  tab = open_scene(crowded())
  expect tab.texts(css(".overhead .measure")) == ["−0.11 m"]
  for key in ["1", "2", "3", "4"] {
    tab.press(key)
    expect_labels_clear(tab, ".overhead", ".counter")
    expect_labels_clear(tab, ".touchline", ".hair, .shirt, .leg")
  }
}

test "a label below the receiver's feet keeps off a nearer defender" {
  tab = open_tab("/")
  tab.click("A blink late")
  light(tab, :glance)
  for time in ["0", "100", "300"] {
    tab.type("Scrub through the pass", time)
    expect_labels_clear(tab, ".touchline", ".hair, .shirt, .leg")
  }
}

test "from above, no label covers a piece or the other label in a generated scene" {
  set_time_limit(120s)
  tab = open_tab("/")
  for scene in many_scenes(count: 12) {
    tab.visit(link_to(scene))
    tab.press("3")
    expect_labels_clear(tab, ".overhead", ".counter, .ball, .assistant")
  }
}
