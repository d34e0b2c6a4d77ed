import test_tabs { BrowserTab, css, open_tab }
import ../helpers { in_metres, light, place_of, points_of }

with test_tabs

fn on_grass(tab: BrowserTab, selector: Str) -> List<Text> {
  points_of(tab, ".overhead {selector}").map(it => in_metres(tab, it))
}

fn measured(tab: BrowserTab) -> Text {
  ends = on_grass(tab, ".uprights")
  "{ends[0]} to {ends[2]}"
}

test "each step lights up its own geometry, in both pictures" {
  tab = open_tab("/")
  expect on_grass(tab, ".true-line") == ["32.0, -3.0", "32.0, 68.0"]
  expect on_grass(tab, ".triangles")[..4]
    == ["33.5, -1.0", "30.5, 19.0", "32.0, 19.0", "32.0, -1.0"]
  expect measured(tab) == "30.5, 19.0 to 32.0, 19.0"
  light(tab, :truth)
  expect tab.count(css(".triangles")) == 0 and measured(tab) == "32.0, 19.0 to 31.6, 19.0"
  light(tab, :glance)
  expect tab.texts(css(".measure")) == ["+1.40 m", "+0.40 m", "+1.40 m", "+0.40 m"]
  light(tab, :apparent)
  expect measured(tab) == "30.1, 19.0 to 33.0, 19.0"
}

test "the line of sight follows the defender through the pass, and the true line stays" {
  tab = open_tab("/")
  tab.type("Scrub through the pass", "500")
  defender = place_of(tab, css(".player-defender-3"))
  expect points_of(tab, ".touchline .sight-line").map(it => it.x) == [defender.x, defender.x]
  expect on_grass(tab, ".true-line") == ["32.0, -3.0", "32.0, 68.0"]
  expect tab.texts(css(".picture .key b"))
    == ["At the kick: 0.40 m onside", "Now looks 5.60 m offside"]
}

test "the line of sight goes with an assistant who's running" {
  tab = open_tab("/")
  tab.click("A blink late")
  light(tab, :glance)
  expect on_grass(tab, ".earlier-sight") == ["32.0, -1.0", "32.0, 68.0"]
  expect on_grass(tab, ".sight-line") == ["31.1, -1.0", "31.1, 68.0"]
}
