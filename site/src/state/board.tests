import random
import test_tabs { BrowserTab, css, open_tab }
import ../helpers {
  amounts, carry, copied_scene, drawn_at, from_metres, open_scene, overhead, pitch_in, place_of,
  points_of, receiver_in,
}
import ../words

with test_tabs

test "a whole drag is one step, and a press that moves nothing is none" {
  tab = open_tab("/")
  tab.click("Defender 3")
  expect tab.is_disabled("Undo")
  carry(tab, "Attacker 9", 40.0, 15.0)
  tab.pointer_up()
  carry(tab, "Attacker 9", 42.0, 10.0)
  tab.point_at(overhead(), 100.0, 100.0)
  tab.pointer_up()
  tab.click("Undo")
  expect drawn_at(tab, "Attacker 9") == "40.0, 15.0"
  tab.click("Undo")
  expect drawn_at(tab, "Attacker 9") == "31.6, 19.0" and tab.is_disabled("Undo")
  tab.click("Redo")
  expect drawn_at(tab, "Attacker 9") == "40.0, 15.0"
}

test "a setup comes back after a slip onto a teaching scene, and so does a smaller team" {
  tab = open_tab("/")
  tab.press_in("Attacker 9", "right")
  tab.click("Own half")
  tab.click("Add attacker")
  tab.click("Undo")
  expect tab.texts(css(".inspector h2")) == ["Attacker 9"]
  tab.click("Undo")
  expect amounts(tab)[0] == "−0.30 m"
}

test "Undo never changes a setup that isn't showing" {
  tab = open_tab("/")
  tab.click("Compare")
  tab.click("Copy from A")
  expect tab.is_enabled("Undo")
  tab.click("Explore")
  expect tab.is_disabled("Undo")
  tab.click("Own half")
  tab.click("Quiz")
  tab.click("Skip")
  expect tab.is_disabled("Undo")
}

test "Undo passes over a cancelled drag" {
  tab = open_tab("/")
  tab.press_in("Attacker 9", "right")
  carry(tab, "Defender 3", 40.0, 15.0)
  tab.press("escape")
  tab.pointer_up()
  tab.click("Undo")
  expect amounts(tab)[0] == "−0.40 m"
}

test "a cancelled drag leaves Redo as it was" {
  tab = open_tab("/")
  carry(tab, "Attacker 9", 40.0, 15.0)
  tab.pointer_up()
  tab.click("Undo")
  carry(tab, "Defender 3", 40.0, 15.0)
  tab.press("escape")
  tab.pointer_up()
  expect tab.is_enabled("Redo") and tab.is_disabled("Undo")
  tab.click("Redo")
  expect drawn_at(tab, "Attacker 9") == "40.0, 15.0"
}

test "a key that's pressed during a drag doesn't split it" {
  tab = open_tab("/")
  carry(tab, "Defender 3", 34.0, 9.0)
  tab.press(each("s", "r"))
  further = from_metres(tab, 36.0, 9.0)
  tab.point_at(overhead(), further.x, further.y)
  tab.pointer_up()
  expect drawn_at(tab, "Defender 3") == "36.0, 9.0"
  tab.click("Undo")
  expect drawn_at(tab, "Defender 3") == "32.0, 9.0" and tab.is_disabled("Undo")
}

test "a drag that's cancelled after another key leaves Undo and Redo as they were" {
  tab = open_tab("/")
  carry(tab, "Attacker 9", 40.0, 15.0)
  tab.pointer_up()
  tab.click("Undo")
  carry(tab, "Defender 3", 36.0, 9.0)
  tab.press("s")
  tab.press("escape")
  tab.pointer_up()
  expect drawn_at(tab, "Defender 3") == "32.0, 9.0"
  expect tab.is_enabled("Redo") and tab.is_disabled("Undo")
  tab.click("Redo")
  expect drawn_at(tab, "Attacker 9") == "40.0, 15.0"
}

test "Undo in the middle of a drag takes back the drag so far, which Redo brings back" {
  tab = open_tab("/")
  tab.press_in("Attacker 9", "right")
  carry(tab, "Defender 3", 34.0, 9.0)
  expect amounts(tab)[0] == "−2.30 m"
  tab.press("ctrl+z")
  tab.pointer_up()
  expect amounts(tab)[0] == "−0.30 m" and tab.is_enabled("Undo") and tab.is_enabled("Redo")
  tab.click("Redo")
  expect amounts(tab)[0] == "−2.30 m"
}

test "a held arrow key is one step, and isn't part of the drag before it" {
  tab = open_tab("/")
  carry(tab, "Attacker 9", 40.0, 15.0)
  tab.pointer_up()
  tab.key_down("right")
  for _ in 0..each(0, 2) { tab.key_repeat("right") }
  tab.key_up("right")
  tab.click("Undo")
  expect drawn_at(tab, "Attacker 9") == "40.0, 15.0"
}

test "two fingers that drag A and B at once can each be undone" {
  tab = open_scene(Lesson.dead_level.scene())
  tab.click("Compare")
  at = place_of(tab, receiver_in(:a))
  for slot in [Slot.a, Slot.b] {
    tab.finger_down(pitch_in(slot), at.x, at.y, finger: Int(slot) + 1)
  }

  for slot in [Slot.a, Slot.b] {
    tab.finger_move(pitch_in(slot), at.x + 30.0, at.y, finger: Int(slot) + 1)
  }

  for finger in [1, 2] { tab.finger_up(finger: finger) }
  for slot in [Slot.a, Slot.b] {
    expect place_of(tab, receiver_in(slot)) != at
    tab.press_in(receiver_in(slot), "enter")
    tab.press("ctrl+z")
    expect place_of(tab, receiver_in(slot)) == at
  }
}

// Everything that can be dragged.
table Grip  | selector: Str {
  player    | "[aria-label='Defender 3']"
  assistant | "[aria-label='Assistant']"
  passer    | ".passer"
  arrow     | ".run-handle"
  slider    | "[aria-label='Run across']"
}

// None of these changes a setup during a drag. The last few take the focus elsewhere.
const idle_keys: List<Text> = [
  "s", "shift", "enter", "ctrl+shift+z", "3", "x", "p", "1", "shift+tab", "tab", "tab",
]

// Takes hold, and moves on a little after each interruption. It doesn't let go.
fn drag_through_interruptions(tab: BrowserTab, grip: Grip) {
  page = tab.bounding_box(css("main"))
  box = tab.bounding_box(css(grip.selector))
  (x, y) = (box.x + box.width / 2.0 - page.x, box.y + box.height / 2.0 - page.y)

  // The ball's reach covers the passer's right half.
  tab.point_at(css("main"), x - 3.0, y)
  tab.pointer_down()
  for index, key in idle_keys {
    tab.point_at(css("main"), x + 4.0 * F64(index + 1), y - 4.0 * F64(index))
    tab.press(key)
  }

  tab.tap(css("h1"))
  tab.point_at(css("main"), x + 55.0, y)
}

test "any drag is one step, or none if it's cancelled, whatever else is pressed during it" {
  set_time_limit(120s)
  grip = Grip.all[each(0..Grip.all.size)]

  // No drag can set this speed, so a cancelled one has to put back just what was there.
  var before = Lesson.miles_off.scene()
  before.play.attackers[0].along = 704
  tab = open_scene(before)
  tab.resize(1280, 1000)
  tab.press_in("Attacker 9", "up")
  tab.click("Undo")

  // A browser's slider can't be cancelled.
  if grip != :slider {
    drag_through_interruptions(tab, grip)
    tab.press("escape")
    tab.pointer_up()
    expect tab.is_disabled("Undo") and tab.is_enabled("Redo")
    expect copied_scene(tab) == before
  }

  drag_through_interruptions(tab, grip)
  tab.pointer_up()
  after = copied_scene(tab)
  expect after != before
  tab.click("Undo")
  expect tab.is_disabled("Undo") and copied_scene(tab) == before
  tab.click("Redo")
  expect tab.is_disabled("Redo") and copied_scene(tab) == after

  // The drag is over, so the next change is a step of its own.
  tab.press_in("Attacker 7", "up")
  tab.click("Undo")
  expect copied_scene(tab) == after
}

// Every version of a setup that the coach can get back to, each known by its true margin.
data Versions { margins: List<Int> = [0], at: Int = 0 }

fn Versions.margin(self) -> Int { @margins[@at] }

fn Versions.add(edit self, margin: Int) {
  if margin == @margin() { return }
  @margins.truncate(@at + 1)
  @margins.push(margin)
  @at += 1
}

type Deed = nudge | held_key | drag | cancelled_drag | copy_other | undo | redo | leave_and_return

fn perform(tab: BrowserTab, edit model: List<Versions>, slot: Slot, deed: Deed) {
  other = Slot.all[1 - Int(slot)]
  others_margin = model[Int(other)].margin()
  edit versions = model[Int(slot)]
  match deed {
    :nudge => {
      tab.press_in(receiver_in(slot), "right")
      versions.add(versions.margin() + 10)
    }
    :held_key => {
      tab.focus(receiver_in(slot))
      tab.key_down("left")
      tab.key_repeat("left")
      tab.key_up("left")
      versions.add(versions.margin() - 20)
    }
    :drag | :cancelled_drag => {
      at = place_of(tab, receiver_in(slot))
      corners = points_of(tab, ".setup-{slot.name} .overhead .grass")
      metre = (corners[1].x - corners[0].x) / 105.0
      tab.point_at(pitch_in(slot), at.x, at.y)
      tab.pointer_down()
      tab.point_at(pitch_in(slot), at.x + metre, at.y)
      if deed == :drag { versions.add(versions.margin() + 100) } else { tab.press("escape") }
      tab.pointer_up()
    }
    :copy_other => {
      tab.click("Copy from {other.letter}")
      versions.add(others_margin)
    }
    :undo => {
      tab.press_in(receiver_in(slot), "enter")
      expect tab.is_enabled("Undo") == (versions.at > 0)
      tab.press("ctrl+z")
      versions.at = max(versions.at - 1, 0)
    }
    :redo => {
      tab.press_in(receiver_in(slot), "enter")
      expect tab.is_enabled("Redo") == (versions.at < versions.margins.size - 1)
      tab.press("ctrl+shift+z")
      versions.at = min(versions.at + 1, versions.margins.size - 1)
    }
    :leave_and_return => {
      tab.click("Explore")
      tab.click("Compare")

      // B follows A only if nobody has ever changed it.
      if model[1].margins.size == 1 { model[1].margins = [model[0].margin()] }
    }
  }
}

test "whatever is done in Compare, Undo and Redo keep every version of both setups" {
  set_time_limit(120s)
  var dice = random.new(each(0..5)), model = List.filled(2, Versions {})
  tab = open_scene(Lesson.dead_level.scene())
  tab.click("Compare")
  for _ in 0..16 {
    perform(tab, edit model, Slot.all[dice.below(2)], Deed.all[dice.below(Deed.all.size)])
    expect tab.texts(css(".overhead .key b"))
      == model.map(it => "At the kick: {words.true_margin(it.margin(), :centimetres)}")
  }

  // A reload has the version of each that was showing.
  tab.reload()
  perform(tab, edit model, :a, :leave_and_return)
  expect tab.texts(css(".overhead .key b"))
    == model.map(it => "At the kick: {words.true_margin(it.margin(), :centimetres)}")
}
