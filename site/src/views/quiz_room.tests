import test_tabs { BrowserTab, css, open_tab, role, wait }
import ../drawing/points { Point }
import ../helpers {
  amounts, light, open_sample_evening, open_scene, place_of, points_of, run_the_evening,
  sample_evening, shown_scores,
}
import ../rules/lessons { Lesson }

with test_tabs

test "the coach's setup is asked with its answer hidden, and then shown" {
  tab = open_tab("/")
  tab.click("Quiz")
  giveaways = [".overhead", ".working", ".true-line", ".measure", ".triangles", ".key"]
  expect giveaways.all(it => tab.count(css(it)) == 0) and not tab.screen().contains("0.40")
  expect tab.texts(css(".moment")) == ["0.20 s after the kick"]
  tab.click("Give the room a clue")
  expect tab.is_visible("The assistant was 1.50 m goal-side, and looked 0.20 s late.")
  tab.click("Onside")
  expect tab.is_visible("The room is right! He was 0.40 m onside.")
  expect shown_scores(tab) == ["1 of 1", "0 of 1"]
  light(tab, :angle)
  expect giveaways.all(it => tab.count(css(it)) > 0)
}

test "changing an answered scene changes neither the score nor the coach's setup" {
  tab = open_tab("/")
  tab.click("Dead level")
  tab.click("Quiz")
  tab.click("Offside")
  tab.press_in("Attacker 9", "right")
  expect amounts(tab)[0] == "+0.10 m"
  tab.click("Explore")
  expect amounts(tab)[0] == "0.00 m"
  tab.click("Quiz")
  expect tab.is_visible("Not this time. He was level, so onside.")
  expect shown_scores(tab) == ["0 of 1", "1 of 1"]
}

test "new calls are scored by their working, and skipped ones aren't scored" {
  tab = open_tab("/")
  tab.click("Quiz")
  var room = 0, assistant = 0
  for _ in 0..8 {
    tab.click("Skip")
    tab.click("Offside")
    is_off = amounts(tab).map(it => it.starts_with("+"))
    if is_off[0] { room += 1 }
    if is_off[0] == is_off[3] { assistant += 1 }
    tab.click("Next call")
  }

  expect shown_scores(tab) == ["{room} of 8", "{assistant} of 8"]
  tab.click("Start again")
  tab.click("Ask my setup")
  tab.click("Offside")
  expect amounts(tab)[3] == "+2.90 m" and shown_scores(tab) == ["0 of 1", "0 of 1"]
}

// Every part of the page that tells the truth, or helps to work it out.
const telltales: List<Text> = [
  ".answer", ".overhead", ".working", ".inspector", ".key", ".measure", ".true-line", ".sight-line",
  ".earlier-sight", ".triangles", ".good", ".lucky", ".wrong", ".legend", ".advice",
]

const shortcut_keys: List<Text> = ["s", "1", "2", "3", "4", "ctrl+z", "ctrl+shift+z", "s"]

fn is_hidden(tab: BrowserTab) -> Bool {
  // This has the words for a screen reader too, and no margin may be among them.
  screen = tab.screen().replace("\n", " ")
  tab.is_visible("Onside")
    and tab.count(css(telltales.join(", "))) == 0
    and [" m ", " m.", " m)", "level"].all(it => not screen.contains(it))
}

fn expect_hidden_after_each_key(tab: BrowserTab) {
  expect is_hidden(tab)
  asked = tab.screen()
  for key in shortcut_keys {
    tab.press(key)
    expect is_hidden(tab)
    expect tab.screen() == asked
  }

  // R changes its own switch, and nothing below it.
  question = tab.texts(css(".stage"))
  for _ in 0..2 {
    tab.press("r")
    expect is_hidden(tab) and tab.texts(css(".stage")) == question
  }
}

test "each telltale does show once the room has answered" {
  tab = open_tab("/")
  tab.click("Quiz")
  tab.click("Onside")
  var unseen = copy telltales
  for key in shortcut_keys {
    tab.press(key)
    unseen.retain(it => tab.count(css(it)) == 0)
  }

  expect unseen == []
  expect tab.screen().contains(" m ")
}

test "no key gives a teaching scene away" {
  tab = open_tab("/")
  for lesson in Lesson.all {
    tab.click("Explore")
    tab.click(lesson.title)
    tab.click("Quiz")
    expect_hidden_after_each_key(tab)
  }
}

test "each way to a new call hides it, whatever was lit, shaded or moved before" {
  set_time_limit(120s)
  tab = open_tab("/")
  tab.click("Where to stand")
  tab.click("Quiz")
  expect_hidden_after_each_key(tab)
  tab.click("Offside")
  tab.press_in("Attacker 9", "right")
  tab.press(each("1", "2", "3", "4"))
  expect tab.count(css("path.wrong")) == 1
  for control in ["Next call", "Skip", "Ask my setup", "Start again"] {
    tab.click(control)
    expect_hidden_after_each_key(tab)

    // The next call has to start with its clue closed.
    expect not tab.screen().contains("The assistant was")
    tab.click("Give the room a clue")
    expect tab.screen().contains("The assistant was")
  }
}

test "a made-up call stays hidden through a replay, and after a look at another screen" {
  tab = open_tab("/")
  tab.set_frame_rate(10)
  tab.click("Quiz")
  tab.click("Skip")
  asked = tab.screen()
  tab.press("p")
  expect tab.is_visible("Stop")
  always(() => is_hidden(tab), () => wait(6s))
  expect tab.screen() == asked
  tab.click("Explore")
  tab.press("1")
  tab.click("Quiz")
  expect is_hidden(tab) and tab.screen() == asked
}

// This catches a leak in any words, where `is_hidden` knows only the page's present ones.
test "an onside and an offside that look the same are asked in the same way" {
  var scene = Lesson.miles_off.scene()
  onside = open_scene(scene)
  scene.play.attackers[0].spot.x = 3240
  scene.play.attackers[0].along = 300
  offside = open_scene(scene)
  for tab in [onside, offside] {
    tab.click("Quiz")
    tab.click("Give the room a clue")
  }

  for key in shortcut_keys + ["r", "r"] {
    for tab in [onside, offside] { tab.press(key) }
    expect onside.screen() == offside.screen()
    expect onside.count(css("main *")) == offside.count(css("main *"))
    expect points_of(onside, ".paint") == points_of(offside, ".paint")
    expect place_of(onside, css(".pointer")) == place_of(offside, css(".pointer"))
  }

  for tab in [onside, offside] { tab.click("Onside") }
  expect onside.is_visible("The room is right! He was 0.40 m onside.")
  expect offside.is_visible("Not this time. He was 0.40 m offside.")
}

// This assistant is in line, so the margin that's seen at the kick is the answer itself.
test "a screen reader is told which side he looks, but gets no figure" {
  tab = open_tab("/")
  tab.click("A blink late")
  tab.click("Quiz")
  expect tab.is_visible(role(:img, "No. 9 looks offside"))
  tab.click("Play")
  wait(1.25s)
  expect is_hidden(tab)
  tab.click("Onside")
  expect tab.is_visible(role(:img, "No. 9 looks 1.00 m onside"))
}

test "stopping a replay at the kick doesn't tell the room the answer" {
  tab = open_tab("/")
  tab.click("A blink late")
  tab.click("Quiz")
  tab.press("p")
  wait(1.25s)
  tab.press("p")
  expect tab.name_of(css(".touchline > svg")) == "No. 9 looks offside"
}

fn picture(tab: BrowserTab) -> (Text, Point) {
  (tab.name_of(css(".touchline > svg")), place_of(tab, css(".pointer")))
}

// It finds the controls by Tab, so it will also try any that are added beside the picture.
test "whatever is pressed, a hidden picture only ever stands still at the glance" {
  set_time_limit(120s)
  tab = open_tab("/")
  tab.set_frame_rate(10)
  tab.click("A blink late")
  tab.click("Quiz")
  tab.click(each("Ask my setup", "Skip"))
  asked = picture(tab)
  tab.press_in("Help", "tab")
  while not tab.is_focused("Onside") {
    for key in ["enter", "enter", "left", "p", "p", "1"] {
      tab.press(key)
      wait(300ms)
      shown = picture(tab)
      wait(300ms)
      if picture(tab) == shown { expect shown == asked }
    }

    tab.press("tab")
  }
}

// It looks in what's written for a screen reader too, and in any notice that's still showing.
fn names_shown(tab: BrowserTab) -> List<Text> {
  sample_evening.filter(
    name => tab.screen().contains(name)
      or tab.count(css("[aria-label*='{name}'], [aria-description*='{name}'], [title*='{name}']"))
        > 0
  )
}

test "a run hides each call's answer and name until it's answered" {
  set_time_limit(120s)
  tab = open_sample_evening()
  tab.click("Where to stand")

  // A move is announced by name.
  tab.click("Evening")
  tab.press_in("Move Miles off!", "enter")
  tab.press("enter")
  run_the_evening(tab)
  for index, name in sample_evening {
    expect tab.is_visible("Call {index + 1} of 5") and names_shown(tab) == []
    expect_hidden_after_each_key(tab)
    if index % 2 == 0 {
      tab.click("Skip")
    } else {
      tab.click("Onside")
      expect names_shown(tab) == [name]
      tab.press_in("Ball", "right")
      tab.click("Next call")
    }
  }
}
