// What one page keeps from visit to visit. other_pages.tests has the tests of two tabs and of Back.
import test_tabs { BrowserTab, css, open_tab, wait }
import ../helpers {
  add_calls, amounts, carry, click_each, column, copied_scene, debrief_rows, light, link_to, listed,
  open_sample_evening, pitch_in, place_of, receiver_in, run_the_evening, sample_evening, scored,
  shown_lesson,
}
import ../rules/samples { many_scenes }
import ../words

with test_tabs

test "a reload opens on Explore, with both setups and both scores but no history or question" {
  tab = open_tab("/")
  tab.click("Dead level")
  tab.press_in("Attacker 9", "right")
  tab.click("Compare")
  tab.type("Scene for B", "Own half")
  tab.click("Quiz")
  tab.click("Offside")
  tab.press_in("Attacker 9", "right")
  tab.reload()
  expect amounts(tab) == ["+0.10 m", "0.00 m", "0.00 m", "+0.10 m"] and tab.is_disabled("Undo")
  expect copied_scene(tab).play.margin() == 10
  tab.click("Compare")
  expect tab.value("Scene for B") == "own_half"
  expect scored(tab) == ["1 of 1", "1 of 1"] and amounts(tab) == [] and tab.is_visible("Call 2")
  tab.click("Onside")
  expect amounts(tab)[0] == "+0.10 m" and scored(tab) == ["1 of 2", "2 of 2"]
}

test "any setup comes back exactly, with its receiver selected" {
  set_time_limit(120s)
  tab = open_tab("/")
  for scene in many_scenes(count: 20) {
    tab.visit(link_to(scene))
    tab.visit("/")
    expect copied_scene(tab) == scene
    expect tab.texts(css(".inspector h2"))
      == [words.piece_name(scene, :attacker(scene.play.receiver))]
  }
}

test "a later visit has the scores, until the quiz is started again" {
  first = open_tab("/")
  first.click("Quiz")
  first.click("Onside")
  first.close()
  later = open_tab("/")
  expect scored(later) == ["1 of 1", "0 of 1"]
  later.click("Start again")
  later.reload()
  expect scored(later) == ["0 of 0", "0 of 0"]
}

test "a kept B can be made A, seen perfectly, and brought back by Undo" {
  tab = open_tab("/")
  tab.click("The wrong angle")
  tab.click("Compare")
  tab.type("Scene for B", "Own half")
  tab.reload()
  tab.click("Compare")
  tab.click("A, seen perfectly")
  expect column(tab, 3) == ["−1.00 m", "0.00 m", "0.00 m", "−1.00 m"]
  tab.click("Undo")
  expect tab.value("Scene for B") == "own_half"
}

test "a B that has only had a cancelled drag isn't kept, and still follows A" {
  tab = open_tab("/")
  tab.click("Compare")
  (pitch, receiver) = (pitch_in(:b), receiver_in(:b))
  at = place_of(tab, receiver)
  tab.point_at(pitch, at.x, at.y)
  tab.pointer_down()
  tab.point_at(pitch, at.x + 30.0, at.y)
  expect place_of(tab, receiver) != at
  tab.press("escape")
  tab.pointer_up()
  tab.reload()
  tab.click("Dead level")
  tab.click("Compare")
  expect tab.value("Scene for B") == "dead_level"
}

test "a drag is kept as soon as it's let go, even if that's far from its slider" {
  tab = open_tab("/")
  carry(tab, "Attacker 9", 40.0, 19.0)
  tab.pointer_up()
  tab.reload()
  expect amounts(tab)[0] == "+8.00 m"
  tab.hover("Assistant is")
  tab.pointer_down()
  tab.point_at("Assistant is", -200.0, 200.0)

  // Lighting another step takes the slider away from under the pointer.
  tab.press(each("s", "1"))
  tab.pointer_up()
  tab.reload()
  expect tab.value("Assistant is") == "-800"
}

const unreadable = "Your kept work couldn’t be read, so whatever was lost starts afresh."
const unsaved = "This browser won’t save your work, so use Copy link to keep a setup."

fn tab_with_work() -> BrowserTab {
  tab = open_tab("/")
  tab.click("Dead level")
  tab.click("Compare")
  tab.type("Scene for B", "Two wrongs")
  tab.click("Quiz")
  tab.click("Onside")
  tab
}

test "if what was kept is nonsense, the page starts afresh, and says so on that visit only" {
  tab = tab_with_work()
  for key in tab.stored_keys(:local) { tab.store(:local, key, "nonsense") }
  tab.reload()
  expect tab.is_visible(unreadable)
  expect shown_lesson(tab) == "Miles off!" and scored(tab) == ["0 of 0", "0 of 0"]
  tab.click("Explore")
  tab.click("Own half")
  tab.reload()
  expect shown_lesson(tab) == "Own half" and not tab.is_visible(unreadable)
}

test "a kept thing that the page couldn't have made is refused, and the others still come back" {
  set_time_limit(120s)
  (key, from, to) = each(
    ("offside-setup-a", `"shirt":7`, `"shirt":9`),
    ("offside-setup-b", `"receiver":0`, `"receiver":2`),
    ("offside-scores", `"room":1`, `"room":2`),
  )
  tab = tab_with_work()
  text = tab.stored(:local, key) else panic("it wasn't kept")
  tab.store(:local, key, text.replace(from, to))
  tab.reload()
  expect tab.is_visible(unreadable)
  expect shown_lesson(tab) == (if key == "offside-setup-a" { "Miles off!" } else { "Dead level" })
  expect scored(tab)[0] == (if key == "offside-scores" { "0 of 0" } else { "1 of 1" })
  tab.click("Compare")
  expect tab.value("Scene for B")
    == (if key == "offside-setup-b" { "dead_level" } else { "two_wrongs" })
}

test "if the browser won't save, the page says so once and goes on working" {
  tab = open_tab("/")
  tab.set_storage_full(true)
  tab.click("Dead level")
  expect tab.is_visible(unsaved)
  wait(1m)
  tab.press_in("Attacker 9", "right")
  expect amounts(tab)[0] == "+0.10 m" and not tab.is_visible(unsaved)

  // It saves again as soon as it can, and a later failure isn't news.
  tab.set_storage_full(false)
  tab.click("Own half")
  tab.set_storage_full(true)
  tab.click("Quiz")
  tab.click("Onside")
  expect scored(tab) == ["1 of 1", "0 of 1"] and not tab.screen().contains("save")
  tab.reload()
  expect shown_lesson(tab) == "Own half"
}

test "a reload keeps the evening's list, but not its history" {
  tab = open_sample_evening()
  tab.reload()
  expect listed(tab) == sample_evening and tab.is_disabled("Undo")
}

test "a list that can't be read starts afresh by itself, and is warned of once" {
  tab = open_tab("/")
  add_calls(tab, ["Dead level"])
  text = tab.stored(:local, "offside-evening") else panic("it wasn't kept")
  tab.store(:local, "offside-evening", text.replace("Dead level", ""))
  tab.reload()
  expect tab.is_visible(unreadable) and shown_lesson(tab) == "Dead level" and listed(tab) == []
  tab.reload()
  expect not tab.is_visible(unreadable)
}

test "if the browser won't save the list, the page says so and goes on working" {
  tab = open_tab("/")
  tab.set_storage_full(true)
  tab.click("Add to evening")
  expect tab.is_visible(unsaved) and listed(tab) == ["Miles off!"]
}

test "a reload carries on with the run as it began, and then keeps its debrief until Done" {
  set_time_limit(120s)
  tab = open_sample_evening()
  run_the_evening(tab)
  tab.click("Onside")
  for _ in 0..2 { tab.press_in("Attacker 9", "shift+right") }
  tab.click("Evening")
  tab.click("Remove: The one that got away")
  tab.reload()
  expect shown_lesson(tab) == "Two wrongs" and copied_scene(tab).play.margin() == -50
  expect scored(tab) == ["1 of 1", "0 of 1"] and tab.is_visible("Call 2 of 5")
  expect tab.has_text(css(".question h2"), "No. 7")
  tab.click("End the run")
  tab.reload()
  expect listed(tab).size == 4 and scored(tab) == ["1 of 1", "0 of 1"]
  expect tab.texts(css(".debrief .name")) == sample_evening
  expect tab.texts(css(".mark")) == ["Onside, right", "Skipped", "Skipped", "Skipped", "Skipped"]
  expect tab.has_text(css("tbody tr:first-child"), "−0.40 m")
  tab.click("Done")
  tab.reload()
  expect scored(tab) == ["0 of 0", "0 of 0"] and tab.is_visible("Call 1")
}

test "a run with more replies than calls is dropped by itself, and is warned of once" {
  tab = open_tab("/")
  add_calls(tab, ["Dead level"])
  run_the_evening(tab)
  tab.click("Skip")
  text = tab.stored(:local, "offside-run") else panic("it wasn't kept")
  tab.store(:local, "offside-run", text.replace(`"skipped"`, `"skipped","skipped"`))
  tab.reload()
  tab.click("Quiz")
  expect tab.is_visible(unreadable) and tab.is_enabled("Run the evening")
  tab.reload()
  expect not tab.is_visible(unreadable)
}

test "if the browser won't save the run, the page says so and goes on working" {
  tab = open_sample_evening()
  tab.set_storage_full(true)
  run_the_evening(tab)
  tab.click("Skip")
  expect tab.is_visible(unsaved) and tab.is_visible("Call 2 of 5")
}

test "Round figures is kept through a reload and a link, whether it's on or off" {
  tab = open_tab("/")
  tab.click("Own half")
  address = link_to(copied_scene(tab))
  tab.click("Dead level")
  tab.press("r")
  tab.reload()
  expect tab.is_checked("Round figures")
  tab.visit(address)
  expect tab.is_checked("Round figures") and amounts(tab) == ["−1.0 m", "0.0 m", "+2.4 m", "+1.4 m"]
  tab.click("Undo")
  expect tab.is_checked("Round figures") and shown_lesson(tab) == "Dead level"
  tab.press("r")
  tab.reload()
  expect not tab.is_checked("Round figures")
}

test "a switch that can't be read starts off by itself, and is warned of once" {
  tab = open_tab("/")
  tab.click("Dead level")
  tab.press("r")
  tab.store(:local, "offside-round-figures", each("nonsense", "1", "null"))
  tab.reload()
  expect tab.is_visible(unreadable) and shown_lesson(tab) == "Dead level"
  expect not tab.is_checked("Round figures")
  tab.reload()
  expect not tab.is_visible(unreadable)
}

test "if the browser won't save the switch, the page says so and goes on working" {
  tab = open_tab("/")
  tab.set_storage_full(true)
  tab.press("r")
  expect tab.is_visible(unsaved) and amounts(tab)[0] == "−0.4 m"
}

// These keys and texts are in people's browsers, so they're written out and not made by the page.
test "work that an earlier version kept still opens" {
  scene = `{"play":{"attackers":[{"shirt":9,"spot":{"x":3100,"y":1900},"along":700,"across":0}],"receiver":0,"defenders":[{"shirt":1,"spot":{"x":3200,"y":900},"along":0,"across":0},{"shirt":3,"spot":{"x":4700,"y":3100},"along":0,"across":0}],"ball":{"x":2000,"y":1200},"pass_speed":1800},"assistant":{"eye":{"x":3280,"back":100},"speed":0,"delay":100}}`
  call = `{"name":"Keeper out","scene":` + scene + `}`
  replies = `[{"answered":"onside"},"skipped"]`
  tab = open_tab("/")
  tab.store(:local, "offside-setup-a", scene)
  tab.store(:local, "offside-setup-b", scene)
  tab.store(:local, "offside-evening", "[{call}]")
  tab.store(:local, "offside-run", `{"calls":` + "[{call},{call}]" + `,"replies":` + replies + `}`)
  tab.store(:local, "offside-scores", `{"asked":3,"room":2,"assistant":1}`)
  tab.store(:local, "offside-round-figures", "true")
  tab.reload()
  working: List<Text> = ["−1.0 m", "+0.8 m", "+0.7 m", "+0.5 m"]
  expect amounts(tab) == working and not tab.is_visible(unreadable) and not tab.is_visible(unsaved)
  light(tab, :truth)
  expect tab.is_visible("At the kick, the goalkeeper is second-last, and sets the line.")
  tab.click("Compare")
  expect column(tab, 3) == working
  expect listed(tab) == ["Keeper out"]
  tab.click("Quiz")
  expect debrief_rows(tab) == [
    "Keeper out Onside, right −1.0 m Wrongly flagged Either would do",
    "Keeper out Skipped −1.0 m Wrongly flagged Either would do",
  ]
  tab.click("Done")
  expect scored(tab) == ["2 of 3", "1 of 3"]
}

test "if the kept list and scores are spoiled under an open page, it goes on from its own" {
  tab = open_tab("/")
  add_calls(tab, ["Miles off!", "Dead level"])
  click_each(tab, ["Quiz", "Onside"])
  for key in ["offside-evening", "offside-scores"] { tab.store(:local, key, "nonsense") }
  expect listed(tab) == ["Miles off!", "Dead level"] and not tab.is_visible(unreadable)
  tab.click("Explore")
  add_calls(tab, ["Own half"])
  click_each(tab, ["Quiz", "Onside"])
  tab.reload()
  expect not tab.is_visible(unreadable) and listed(tab) == ["Miles off!", "Dead level", "Own half"]
  expect scored(tab) == ["2 of 2", "1 of 2"]
}
