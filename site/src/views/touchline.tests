import test_tabs { BrowserTab, css, open_tab }
import ../helpers { open_scene, place_of }
import ../rules/samples { crowded }

with test_tabs

fn lead_on_screen(tab: BrowserTab) -> F64 {
  place_of(tab, css(".player-attacker-9")).x - place_of(tab, css(".player-defender-3")).x
}

test "level players line up from in line, and part when the assistant steps aside" {
  tab = open_tab("/")
  tab.click("Dead level")
  expect lead_on_screen(tab) == 0.0
  tab.press_in("Assistant", "shift+right")
  expect lead_on_screen(tab) > 20.0
  tab.press("shift+left")
  tab.press("shift+left")
  expect lead_on_screen(tab) < -20.0
}

test "the nearer player is painted over the further one" {
  tab = open_tab("/")
  expect tab.count(css(".player-attacker-9 ~ .player-defender-3")) == 1
  tab.type("No. 9 infield", "400")
  expect tab.count(css(".player-defender-3 ~ .player-attacker-9")) == 1
}

test "the receiver shows through anyone in front of him, in a question too" {
  var scene = crowded()
  scene.play.receiver = each(0, 2)
  shirt = scene.play.attacker().shirt
  tab = open_scene(scene)
  for screen in ["Explore", "Quiz"] {
    tab.click(screen)
    expect tab.texts(css(".see-through")) == ["{shirt}"]
    expect tab.attribute(css(".see-through"), "transform")
      == tab.attribute(css(".player-attacker-{shirt}"), "transform")
    expect tab.count(css(".see-through ~ [class^='player-']")) == 0
  }
}
