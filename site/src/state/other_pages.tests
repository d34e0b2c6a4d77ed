// Two tabs, and Back. A page has to work on what's kept, whatever other pages have done since it
// opened.
import random
import test_tabs { BrowserTab, css, open_blank_tab, open_tab }
import ../helpers {
  add_calls, amounts, carry, click_each, copied_scene, link_to_evening, listed, open_sample_evening,
  run_the_evening, scored, shown_calls, shown_lesson, shown_scores,
}
import ../rules/calls { Call }
import ../rules/lessons { Lesson }

with test_tabs

// Takes steps in a page that `tab` hears nothing of, as when it's asleep behind Back.
fn unheard_by(tab: BrowserTab, steps: fn(BrowserTab)) {
  other = open_blank_tab(browser: "elsewhere")
  for key in tab.stored_keys(:local) { other.store(:local, key, tab.stored(:local, key)) }
  other.visit("/")
  steps(other)
  for key in other.stored_keys(:local) {
    tab.store(:local, key, other.stored(:local, key), is_heard: false)
  }

  other.close()
}

// A page test's own Back loads the page afresh. test/back.py presses a real one.
fn leave_and_come_back(tab: BrowserTab, steps: fn(BrowserTab)) {
  unheard_by(tab, steps)
  tab.fire_event(css("main"), "pageshow")
}

type Deed = add | remove | rename | move | undo | redo | answer | start_again

// The one list and the one count of answers. Only the page that last changed the list can undo.
data Model {
  names: List<Text> = [],
  asked: Int = 0,
  editor: Int = 0,
  earlier: List<List<Text>> = [],
  later: List<List<Text>> = [],
  serial: Int = 0,
}

fn Model.set(edit self, page: Int, names: List<Text>) {
  if page != @editor { @earlier.clear() }
  @earlier.push(copy @names)
  (@names, @editor, @later) = (names, page, [])
}

fn open_question(tab: BrowserTab) {
  tab.click("Quiz")
  if tab.is_visible("Next call") { tab.click("Next call") }
}

// Takes the step in both. Those that need a call act on the first one.
fn Model.perform(edit self, tab: BrowserTab, deed: Deed) {
  @serial += 1
  page = tab.number
  tab.click("Evening")
  match deed {
    :add => {
      title: Text = (Lesson.all.first_where(it => not @names.has(it.title)) else return).title
      tab.click("Explore")
      add_calls(tab, [title])
      @set(page, @names + [title])
    }
    :remove => if @names.size >= 1 {
      tab.click("Remove: {@names[0]}")
      @set(page, @names[1..])
    }
    :rename => if @names.size >= 1 {
      tab.click("Rename: {@names[0]}")
      tab.type("Name", "N{@serial}")
      tab.press("enter")
      @set(page, ["N{@serial}"] + @names[1..])
    }
    :move => if @names.size >= 2 {
      tab.press_in("Move {@names[0]}", "enter")
      for key in ["down", "enter"] { tab.press(key) }
      @set(page, [@names[1], @names[0]] + @names[2..])
    }
    :undo => {
      tab.press("ctrl+z")
      if page == @editor and @earlier.pop() is some(names) {
        @later.push(replace(edit @names, names))
      }
    }
    :redo => {
      tab.press("ctrl+shift+z")
      if page == @editor and @later.pop() is some(names) {
        @earlier.push(replace(edit @names, names))
      }
    }
    :answer => {
      open_question(tab)
      tab.click("Onside")
      @asked += 1
    }
    :start_again => if @asked > 0 {
      open_question(tab)
      tab.click("Start again")
      @asked = 0
    }
  }
}

fn Model.expect_shown(self, tab: BrowserTab) {
  expect listed(tab) == @names
  expect tab.is_enabled("Undo") == (tab.number == @editor and not @earlier.is_empty())
  expect tab.is_enabled("Redo") == (tab.number == @editor and not @later.is_empty())
  expect scored(tab).map(it => it.cut_last(' ').1 else "") == ["{@asked}", "{@asked}"]
}

// Adding comes up more often, so that there's something to lose.
fn draw_deed(edit dice: random.Rng) -> Deed {
  if dice.below(4) == 0 { :add } else { Deed.all[dice.below(Deed.all.size)] }
}

test "whatever is done before and after Back, there's one list and one count of answers" {
  set_time_limit(120s)
  var dice = random.new(each(0..4)), model = Model {}
  tab = open_tab("/")
  for _ in 0..14 {
    deed = draw_deed(edit dice)
    if dice.below(2) == 0 {
      model.perform(tab, deed)
    } else {
      leave_and_come_back(tab, other => model.perform(other, deed))
    }

    model.expect_shown(tab)
  }

  tab.reload()
  Model { names: model.names, asked: model.asked }.expect_shown(tab)
}

test "after Back, Quiz shows whatever has become of the run, just as it does after a reload" {
  set_time_limit(120s)
  tab = open_sample_evening()
  tab.click("Quiz")
  (here, there): (List<Text>, List<Text>) = each(
    ([], ["Run the evening", "Skip"]),
    (["Onside"], ["Run the evening"]),
    (["Run the evening"], ["Onside"]),
    (["Run the evening", "Onside"], ["Skip", "Offside"]),
    (["Run the evening", "Skip"], ["End the run"]),
    (["Run the evening", "Onside"], ["End the run", "Done"]),
    (["Run the evening", "End the run"], ["Ask the missed ones"]),
  )
  click_each(tab, here)
  leave_and_come_back(tab, other => {
    other.click("Quiz")
    click_each(other, there)
  })

  woken = tab.texts(css(".stage"))
  tab.reload()
  tab.click("Quiz")
  expect woken == tab.texts(css(".stage"))
}

test "a run that comes in after Back leaves Explore as it was, with A's Undo and A's link" {
  tab = open_sample_evening()
  leave_and_come_back(tab, other => {
    other.click("Own half")
    other.press("r")
    run_the_evening(other)
  })

  expect copied_scene(tab) == Lesson.two_wrongs.scene() and amounts(tab)[0] == "−0.50 m"
  tab.click("Undo")
  expect copied_scene(tab) == Lesson.dead_level.scene()
  tab.click("Quiz")
  expect tab.is_visible("Call 1 of 5")
}

test "if the browser won't save, Back leaves the page its own list, scores and run" {
  tab = open_tab("/")
  tab.set_storage_full(true)
  add_calls(tab, ["Dead level", "Own half"])
  click_each(tab, ["Quiz", "Onside", "Run the evening", "Skip"])
  tab.fire_event(css("main"), "pageshow")
  expect tab.is_visible("Call 2 of 2")
  click_each(tab, ["End the run", "Done"])
  expect shown_scores(tab)[0] == "1 of 1" and listed(tab) == ["Dead level", "Own half"]
}

test "with two tabs, the latest change to each setup wins, and neither alters the other's" {
  (one, other) = (open_tab("/"), open_tab("/"))
  one.click("Dead level")
  other.click("Two wrongs")
  expect shown_lesson(one) == "Dead level"
  other.click("Quiz")
  other.click("Offside")
  carry(one, "Attacker 9", 40.0, 19.0)
  one.press("escape")
  one.pointer_up()
  one.click("Compare")
  one.type("Scene for B", "Own half")
  other.click("Compare")
  expect other.value("Scene for B") == "" and scored(one) == ["0 of 1", "1 of 1"]
  one.reload()
  expect shown_lesson(one) == "Two wrongs" and scored(one) == ["0 of 1", "1 of 1"]
  one.click("Compare")
  expect one.value("Scene for B") == "own_half"
}

test "with two tabs, the latest change to the run wins, apart from any to the list" {
  one = open_sample_evening()
  run_the_evening(one)
  other = open_tab("/")
  one.click("Offside")
  other.click("Quiz")
  other.click("Onside")
  expect scored(one) == ["0 of 1", "0 of 1"]
  one.click("Evening")
  one.click("Remove: Dead level")
  other.click("End the run")
  one.reload()
  expect scored(one) == ["1 of 1", "0 of 1"] and listed(one).size == 4
}

test "with two tabs, the latest change to the switch wins, and no other change touches it" {
  (one, other) = (open_tab("/"), open_tab("/"))
  one.press("r")
  other.click("Own half")
  expect not other.is_checked("Round figures")
  one.reload()
  expect one.is_checked("Round figures") and shown_lesson(one) == "Own half"
  for _ in 0..2 { other.press("r") }
  expect one.is_checked("Round figures")
  one.reload()
  expect not one.is_checked("Round figures")
}

const three_wrong_flags: List<Text> = ["Miles off!", "The wrong angle", "A blink late"]

test "two tabs add to one list, and only the one that last changed it can undo" {
  (first, second) = (open_tab("/"), open_tab("/"))
  add_calls(first, three_wrong_flags)
  first.click("Evening")
  add_calls(second, ["Own half"])
  expect second.is_visible("Added to the evening, as call 4.")
  expect shown_calls(first) == three_wrong_flags + ["Own half"]
    and listed(second) == shown_calls(first)
  expect first.is_disabled("Undo")
  second.click("Undo")
  expect shown_calls(first) == three_wrong_flags and shown_calls(second) == three_wrong_flags
  expect second.is_disabled("Undo")
  first.click("Explore")
  expect copied_scene(first) == Lesson.blink_late.scene()

  // A change to A doesn't put back this tab's older list.
  second.click("Redo")
  first.click("Two wrongs")
  both = three_wrong_flags + ["Own half"]
  expect listed(first) == both and listed(second) == both
  first.reload()
  expect shown_lesson(first) == "Two wrongs" and listed(first) == both
}

test "two tabs count their answers together, and neither alters the other's question" {
  (first, second) = (open_tab("/"), open_tab("/"))
  second.click("Dead level")
  for tab in [first, second] { tab.click("Quiz") }
  click_each(first, ["Onside", "Next call", "Ask my setup", "Offside"])
  expect shown_scores(second) == ["1 of 2", "0 of 2"] and amounts(second) == []
  expect copied_scene(second) == Lesson.dead_level.scene()
  second.click("Onside")
  for tab in [first, second] { expect shown_scores(tab) == ["2 of 3", "1 of 3"] }
  expect first.is_visible("Not this time. He was 0.40 m onside.")
}

test "a run goes on with its calls when another tab removes them" {
  first = open_tab("/")
  add_calls(first, three_wrong_flags)
  run_the_evening(first)
  second = open_tab("/")
  second.click("Evening")
  for name in three_wrong_flags { second.click("Remove: {name}") }
  expect listed(first) == []
  first.click("Quiz")
  for number in 1..=3 {
    expect first.is_visible("Call {number} of 3")
    first.click("Skip")
  }

  expect first.texts(css(".debrief .name")) == three_wrong_flags
}

test "an evening's link is kept, even in a tab that had that list before another changed it" {
  (first, second) = (open_tab("/"), open_tab("/"))
  add_calls(first, ["Dead level"])
  add_calls(second, ["Own half"])
  first.visit(link_to_evening([Call(Lesson.dead_level.scene())]))
  first.reload()
  expect listed(first) == ["Dead level"] and listed(second) == ["Dead level"]
}

test "whatever is done in two tabs, both show one list and one count of answers" {
  set_time_limit(120s)
  var dice = random.new(each(4..8)), model = Model {}
  tabs = [open_tab("/"), open_tab("/")]
  for _ in 0..12 {
    model.perform(tabs[dice.below(2)], draw_deed(edit dice))
    for tab in tabs { model.expect_shown(tab) }
  }

  Model { names: model.names, asked: model.asked }.expect_shown(open_tab("/"))
}

test "a tab that hasn't heard of a change still makes its own to what's kept" {
  set_time_limit(120s)
  var model = Model {}
  tab = open_tab("/")
  for deed in [Deed.answer, :add, :add, :add, :add, :undo] { model.perform(tab, deed) }
  deed = Deed.all[each(0..Deed.all.size)]
  unheard_by(
    tab,
    other => model.perform(other, if deed is :answer | :start_again { :answer } else { :add }),
  )
  model.perform(tab, deed)
  model.expect_shown(tab)
  tab.reload()
  Model { names: model.names, asked: model.asked }.expect_shown(tab)
}

fn in_call(index: Int, control: Str) -> Text {
  css(".planner li:nth-child({index + 1}) [aria-label^='{control}']")
}

test "a rename or a move that's under way lands on its own call or on none" {
  set_time_limit(120s)

  // The first and the third are alike in every way. The other tab removes one, or adds a fifth.
  names: List<Text> = ["Miles off!", "Dead level", "Miles off!", "Own half"]
  (is_move, held, removed) = (each(false, true), each(1..3), each(0, 1, 2, 4))
  tab = open_tab(
    link_to_evening(
      [Lesson.miles_off, :dead_level, :miles_off, :own_half].map(it => Call(it.scene()))
    )
  )
  other = open_tab("/")
  if is_move {
    tab.press_in(in_call(held, "Move"), "enter")
    for _ in 0..held { tab.press("up") }
  } else {
    tab.click(in_call(held, "Rename"))
    tab.type("Name", "Mine")
  }

  var left = names + ["Miles off!"]
  if removed == 4 {
    add_calls(other, ["Miles off!"])
  } else {
    other.click("Evening")
    other.click(in_call(removed, "Remove"))
    left = names[..removed] + names[removed + 1..]
  }

  var landed = copy left
  if removed != held {
    at = if removed < held { held - 1 } else { held }
    if is_move { landed.insert(0, landed.remove(at)) } else { landed[at] = "Mine" }
  }

  // Nothing says which of two like calls has gone, so a change to one of those may be dropped.
  tab.press("enter")
  expect shown_calls(tab) == landed or (held == 2 and shown_calls(tab) == left)
  expect listed(other) == shown_calls(tab)
}

test "a tab that can save again keeps its own calls and answers, and those of another tab" {
  tab = open_tab("/")
  add_calls(tab, ["Dead level"])
  tab.set_storage_full(true)
  add_calls(tab, ["Own half"])
  click_each(tab, ["Quiz", "Onside"])
  tab.set_storage_full(false)
  unheard_by(tab, other => {
    add_calls(other, ["Two wrongs"])
    click_each(other, ["Quiz", "Offside"])
  })

  tab.click("Explore")
  add_calls(tab, ["Miles off!"])
  tab.reload()
  expect listed(tab) == ["Dead level", "Two wrongs", "Own half", "Miles off!"]
  expect scored(tab) == ["1 of 2", "1 of 2"]
}

test "with no room for the calls of both, each tab lists its own until there is" {
  set_time_limit(120s)
  nineteen = List.filled(19, Call(Lesson.miles_off.scene()))
  names: List<Text> = nineteen.map(it => it.name)
  (first, second) = (open_tab(link_to_evening(nineteen)), open_tab("/"))
  first.set_storage_full(true)
  first.click("Explore")
  add_calls(first, ["Dead level"])
  add_calls(second, ["Two wrongs"])
  first.set_storage_full(false)
  expect listed(first) == names + ["Dead level"] and listed(second) == names + ["Two wrongs"]
  second.click(in_call(0, "Remove"))
  for tab in [first, second] {
    expect listed(tab) == names[1..] + ["Two wrongs", "Dead level"]
  }
}

test "however saving comes and goes in two tabs, no call or answer is lost or counted twice" {
  set_time_limit(120s)
  var dice = random.new(each(0..6)), names = List<Text>()
  tabs = [open_tab("/"), open_tab("/")]
  for turn, lesson in Lesson.all {
    // In the last two turns, each tab can save.
    (tab, is_full) = if turn < 6 {
      (tabs[dice.below(2)], dice.below(2) == 0)
    } else {
      (tabs[turn - 6], false)
    }

    for any_tab in tabs { any_tab.set_storage_full(is_full) }
    before = listed(tab)
    tab.click("Explore")
    add_calls(tab, [lesson.title])
    names.push(lesson.title)
    if is_full { expect listed(tab) == before + [names[turn]] }
    open_question(tab)
    tab.click("Onside")
  }

  for tab in [tabs[0], tabs[1], open_tab("/")] {
    expect listed(tab).sorted() == names.sorted()
    expect scored(tab).all(it => it.ends_with(" of 8"))
  }
}

test "a tab that hasn't heard of a change can't undo over it, and can then remove the new call" {
  tab = open_tab("/")
  add_calls(tab, three_wrong_flags)
  unheard_by(tab, other => add_calls(other, ["Own half"]))
  tab.click("Evening")
  tab.press("ctrl+z")
  tab.click("Remove: Own half")
  tab.reload()
  expect listed(tab) == three_wrong_flags
}

test "a move in front of a call that has gone unheard moves no other call" {
  set_time_limit(120s)
  tab = open_tab("/")
  add_calls(tab, three_wrong_flags + ["Own half"])
  tab.click("Evening")
  tab.press_in("Move Own half", "enter")
  for _ in 0..2 { tab.press("up") }
  unheard_by(tab, other => click_each(other, ["Evening", "Remove: The wrong angle"]))

  tab.press("enter")
  expect shown_calls(tab) == ["Miles off!", "Own half", "A blink late"]
}

test "a rename of a call that another tab has removed says that it wasn't made" {
  (tab, other) = (open_tab("/"), open_tab("/"))
  add_calls(tab, ["Own half"])
  click_each(tab, ["Evening", "Rename: Own half"])
  click_each(other, ["Evening", "Remove: Own half", "Explore", "Add to evening"])

  tab.type("Name", "Mine")
  tab.press("enter")
  expect tab.is_visible("The evening has changed in another tab, so try that again.")
  expect shown_calls(tab) == ["Miles off!"] and tab.is_disabled("Undo")
}

test "a tab that can save again keeps its unsaved calls as soon as it counts an answer" {
  tab = open_tab("/")
  tab.set_storage_full(true)
  add_calls(tab, ["Own half"])
  tab.set_storage_full(false)
  click_each(tab, ["Quiz", "Onside"])
  expect listed(open_tab("/")) == ["Own half"]
}

test "undoing a change to A that wasn't saved is still the latest change to A" {
  (tab, other) = (open_tab("/"), open_tab("/"))
  tab.click("Dead level")
  tab.set_storage_full(true)
  tab.click("Own half")
  tab.set_storage_full(false)
  other.click("Two wrongs")
  tab.click("Undo")
  expect copied_scene(open_tab("/")) == Lesson.dead_level.scene()
}

test "finishing a run that was never saved leaves another tab's run kept" {
  (tab, other) = (open_tab("/"), open_tab("/"))
  add_calls(tab, ["Dead level"])
  tab.set_storage_full(true)
  click_each(tab, ["Quiz", "Run the evening", "Skip"])
  tab.set_storage_full(false)
  run_the_evening(other)
  tab.click("Done")
  tab.reload()
  tab.click("Quiz")
  expect tab.is_visible("Call 1 of 1")
}
