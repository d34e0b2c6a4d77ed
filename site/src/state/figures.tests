import test_tabs { BrowserTab, css, open_tab, role }
import ../helpers {
  add_calls, amounts, column, light, listed, open_scene, read_length, run_the_evening, shown_scores,
}
import ../rules/samples { many_scenes }
import ../rules/working { Step, Working, work_out }

with test_tabs

fn open_rounded(lesson: Str) -> BrowserTab {
  tab = open_tab("/")
  tab.click("Round figures")
  tab.click(lesson)
  tab
}

test "it's off at first, and R turns it on and off, with no step for Undo" {
  tab = open_tab("/")
  before = tab.screen()
  expect amounts(tab) == ["−0.40 m", "+1.50 m", "+1.80 m", "+2.90 m"]
  tab.press("r")
  expect amounts(tab) == ["−0.4 m", "+1.5 m", "+1.8 m", "+2.9 m"]
  expect tab.has_text(css(".outcome"), "No. 9 is 0.4 m onside, but looks 2.9 m offside.")
  expect tab.is_checked(role(:switch, "Round figures")) and tab.is_disabled("Undo")
  light(tab, :glance)
  expect tab.texts(css(".term"))[0] == "No. 9 runs 7.0 m/s × 0.20 s +1.4 m"
  light(tab, :angle)
  tab.press("r")
  expect tab.screen() == before
}

test "R works from the switch or a slider, and once however long it's held" {
  tab = open_tab("/")
  tab.focus(each("Round figures", "Assistant is"))
  tab.key_down("r")
  tab.key_repeat("r")
  tab.key_up("r")
  expect tab.is_checked("Round figures")
}

test "the smaller sums, both pictures, the sliders and the shading's sentence are round" {
  tab = open_rounded("The one that got away")
  expect amounts(tab) == ["+0.8 m", "−1.4 m", "0.0 m", "−0.6 m"]
  expect tab.texts(css(".outcome strong")) == ["Offside missed."]
  expect tab.texts(css(".term")) == ["2.0 m out × −17.0 m beyond ÷ 25.0 m away −1.4 m"]
  expect tab.texts(css(".measure")) == ["−1.4 m", "−1.4 m"]
  expect tab.texts(css(".key b")) == ["At the kick: 0.8 m offside", "Now looks 0.6 m onside"]
  expect tab.name_of(css(".touchline > svg")) == "No. 7 looks 0.6 m onside"
  expect tab.texts(css(".working .reading")) == ["2.0 m goal-side", "7.0 m"]
  expect tab.attribute("Assistant is", "aria-valuetext") == "2.0 m goal-side"
  tab.click("Where to stand")
  expect tab.is_visible("Good from 2.0 m upfield to 1.1 m goal-side.")
}

test "Compare's B − A is the difference of the two figures beside it" {
  tab = open_rounded("The one that got away")
  tab.click("Compare")
  expect column(tab, 3) == ["+0.8 m", "0.0 m", "0.0 m", "+0.8 m"]
  expect column(tab, 4) == ["0.0 m", "+1.4 m", "0.0 m", "+1.4 m"]

  // The apparent margins are now 1.12 m apart.
  tab.press("3")
  tab.type(css(".vary-a [aria-label='Delay']"), "40")
  expect column(tab, 2) == ["+0.8 m", "−1.4 m", "+0.2 m", "−0.4 m"]
  expect column(tab, 4) == ["0.0 m", "+1.4 m", "−0.2 m", "+1.2 m"]
}

test "a half goes away from zero, and the link is the same both ways" {
  tab = open_rounded("The wrong angle")
  light(tab, :glance)
  tab.type("Delay", "50")
  expect amounts(tab) == ["−1.0 m", "+3.0 m", "+0.4 m", "+2.4 m"]
  tab.click("Copy link")
  link = tab.copied() else panic("nothing was copied")
  tab.set_clipboard("")
  tab.click("Round figures")
  expect amounts(tab) == ["−1.00 m", "+3.00 m", "+0.35 m", "+2.35 m"]
  tab.click("Copy link")
  expect tab.copied() == link
}

test "level has no sign, and nothing else is called level" {
  tab = open_rounded("Dead level")
  expect amounts(tab) == ["0.0 m", "0.0 m", "0.0 m", "0.0 m"]
  expect tab.has_text(css(".outcome"), "No. 9 is level, so onside, and looks level, so onside.")
  tab.click("The one that got away")
  light(tab, :glance)
  tab.type("Delay", "90")
  tab.type(css(".working [aria-label='Attacker 7’s run']"), "610")
  expect tab.has_text(css(".outcome"), "but looks 0.0 m onside.")
}

test "an offside of 0.04 m reads 0.1 m everywhere, and the sums still come to it" {
  tab = open_rounded("The one that got away")
  light(tab, :apparent)
  tab.type("Delay", "100")
  expect amounts(tab) == ["+0.8 m", "−1.3 m", "+0.6 m", "+0.1 m"]
  expect tab.texts(css(".outcome"))
    == ["Rightly flagged. No. 7 is 0.8 m offside, and looks 0.1 m offside."]
  expect tab.texts(css(".term b")) == ["+0.8 m", "−0.7 m"]
  expect tab.texts(css(".measure")) == ["+0.1 m", "+0.1 m"]
  expect tab.is_visible("Now looks 0.1 m offside")
  light(tab, :angle)
  expect tab.texts(css(".measure, .term b")) == ["−1.3 m", "−1.3 m", "−1.3 m"]
  expect tab.is_visible("Now looks 0.5 m onside")
}

test "a run's clue, answer and debrief are round, with the same scores and cures" {
  tab = open_rounded("Miles off!")
  add_calls(tab, ["Miles off!", "The one that got away"])
  run_the_evening(tab)
  tab.click("Give the room a clue")
  expect tab.is_visible("The assistant was 1.5 m goal-side, and looked 0.20 s late.")
  tab.click("Onside")
  expect tab.is_visible("The room is right! He was 0.4 m onside.")
  tab.click("Next call")
  tab.click("Skip")
  expect column(tab, 3) == ["−0.4 m", "+0.8 m"]
  for _ in 0..2 {
    expect column(tab, 5) == ["Needs both", "Get in line"]
    expect shown_scores(tab) == ["1 of 1", "0 of 1"]
    tab.press("r")
  }
}

test "an R that's typed in a name leaves the switch alone, and the name isn't rounded" {
  name = "Far winger, 1.25 m"
  tab = open_rounded("Miles off!")
  tab.click("Add to evening")
  tab.click("Evening")
  tab.click("Rename: Miles off!")
  tab.type("Name", "")
  for letter in name.chars {
    tab.press(if letter == ' ' { "space" } else { "{letter}" })
    expect tab.count(css("[role='switch']:checked")) == 1
  }

  tab.press("enter")
  expect listed(tab) == [name] and tab.is_checked("Round figures")
}

test "the switch is beside Help on every screen of a phone" {
  set_time_limit(120s)
  tab = open_rounded("Miles off!")
  tab.resize(each(320, 414), 740)
  for screen in ["Explore", "Compare", "Quiz", "Evening"] {
    tab.click(screen)
    (switch, help) = (tab.bounding_box(css(".rounding")), tab.bounding_box("Help"))
    expect (switch.x + switch.width).is_near(help.x, 1.0) and switch.y.is_near(help.y, 1.0)
    expect not tab.overflows_horizontally(css("html"))
  }
}

// Each word that comes before an "m".
fn lengths_in(text: Str) -> List<Text> {
  words = text.words().list()
  var found = List<Text>()
  for index in 1..words.size {
    if words[index] is "m" | "m." | "m," | "m:" | "m)" | "m]" { found.push(words[index - 1]) }
  }

  found
}

fn tenths_at(tab: BrowserTab, selector: Str) -> List<Int> {
  lengths_in(tab.texts(css(selector)).join(" ")).map(read_length)
}

// Rounding each of its figures alone would spoil the sum or the call.
fn is_awkward(working: Working) -> Bool {
  alone = Step.all.map(step => Precision.tenths.round(working.amount(step)))
  alone[..3].sum() != alone[3] or 0 < working.apparent < 5
}

test "on awkward scenes, every length is round, every sum adds up, and the call is the same" {
  set_time_limit(120s)
  scenes = many_scenes().filter(it => is_awkward(work_out(it)))
  for scene in scenes[..8] + scenes.filter(it => 0 < work_out(it).apparent < 5)[..4] {
    tab = open_scene(scene)
    tab.press("s")
    call = tab.texts(css(".outcome strong"))
    shading = ["path.good", "path.lucky"].map(it => tab.attribute(css(it), "d"))
    tab.press("r")
    expect tab.texts(css(".outcome strong")) == call
    expect ["path.good", "path.lucky"].map(it => tab.attribute(css(it), "d")) == shading
    shown = tenths_at(tab, ".amount")
    expect shown[..3].sum() == shown[3] and (shown[3] > 0) == (work_out(scene).apparent > 0)
    for index, step in Step.all {
      light(tab, step)
      lengths = lengths_in(tab.screen())
      expect lengths.size >= 4 and lengths.all(it => it.cut('.').1?.size == 1)
      expect tenths_at(tab, ".term b").sum() == shown[index]
      expect tenths_at(tab, ".overhead .measure").sum() == shown[index]
      seen = if step is :truth | :angle { shown[0] + shown[1] } else { shown[3] }
      expect tenths_at(tab, ".touchline .key b").sum() == seen.abs()
    }

    tab.press("r")
    tab.close()
  }
}
