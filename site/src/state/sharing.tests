import test_tabs { BrowserTab, css, open_blank_tab, open_tab }
import ../helpers {
  add_calls, amounts, click_each, copied_scene, edit_sample_evening, edited_evening, link_to,
  link_to_evening, listed, open_sample_evening, open_scene, shown_calls,
}
import ../rules/calls { Call, Calls }
import ../rules/lessons { Lesson }
import ../rules/squads

with test_tabs

test "a copied link opens the same setup" {
  tab = open_tab("/")
  tab.click("The one that got away")
  tab.press_in("Attacker 7", "right")
  tab.click("Copy link")
  copied = tab.copied() else panic("nothing was copied")
  query = copied.cut('?').1 else panic("the link has no setup")
  expect amounts(open_tab("/?{query}")) == ["+0.90 m", "−1.36 m", "0.00 m", "−0.46 m"]
}

test "a damaged link is explained" {
  tab = open_tab("/?setup=nonsense")
  expect tab.is_visible("That link is damaged, so here’s the first scene instead.")
  expect amounts(tab)[3] == "+2.90 m"
}

test "a link opens over the kept A as one step, and a reload keeps a later change" {
  open_tab("/").click("Dead level")
  tab = open_scene(Lesson.wrong_angle.scene())
  expect copied_scene(tab) == Lesson.wrong_angle.scene()
  tab.click("Undo")
  expect copied_scene(tab) == Lesson.dead_level.scene() and tab.is_disabled("Undo")
  tab.click("Redo")
  expect copied_scene(tab) == Lesson.wrong_angle.scene()
  tab.press_in("Attacker 9", "right")
  tab.reload()
  expect amounts(tab) == ["−0.90 m", "+3.00 m", "0.00 m", "+2.10 m"]
}

test "a link's setup is kept, and there's nothing to undo unless a different one was" {
  for _ in 0..2 {
    expect open_scene(Lesson.own_half.scene()).is_disabled("Undo")
  }

  expect copied_scene(open_tab("/")) == Lesson.own_half.scene()
}

test "a link is kept even if it holds just what a first visit has" {
  add_calls(open_tab("/"), ["Dead level"])
  expect open_scene(Lesson.miles_off.scene()).address() == "/"
  expect copied_scene(open_tab("/")) == Lesson.miles_off.scene()
  expect open_tab(link_to_evening([])).address() == "/"
  expect listed(open_tab("/")) == []
}

test "a link that's been undone doesn't come back at a reload" {
  open_tab("/").click("Dead level")
  tab = open_scene(Lesson.miles_off.scene())
  tab.click("Undo")
  tab.reload()
  expect copied_scene(tab) == Lesson.dead_level.scene()
}

test "a damaged link leaves the kept A showing" {
  open_tab("/").click("Dead level")
  tab = open_tab("/?setup=nonsense")
  expect tab.is_visible("That link is damaged, so here’s your kept setup instead.")
  expect copied_scene(tab) == Lesson.dead_level.scene() and tab.is_disabled("Undo")
}

test "if the browser won't save, a reload still opens the link" {
  tab = open_blank_tab()
  tab.set_storage_full(true)
  tab.visit(link_to(Lesson.own_half.scene()))
  tab.reload()
  expect copied_scene(tab) == Lesson.own_half.scene()
}

data RefusingCopier {}

RefusingCopier is Copier {
  fn write(self, text: Str) -> Copier.write { :ok(false) }
}

test "a reload doesn't open a link that's only there to be copied" with Copier = RefusingCopier {} {
  tab = open_tab("/")
  tab.click("Dead level")
  tab.click("Copy link")
  offered = tab.address()
  expect offered.contains("setup=")
  tab.press_in("Attacker 9", "right")
  tab.reload()
  expect amounts(tab)[0] == "+0.10 m"
  tab.visit(offered)
  expect amounts(tab)[0] == "0.00 m"
}

// The address of the evening's link, without its host.
fn copied_evening(tab: BrowserTab) -> Text {
  tab.click("Evening")
  tab.click("Copy link")
  copied = tab.copied() else panic("nothing was copied")
  "/{copied.cut_last('/').1 else panic("the link has no path")}"
}

fn calls_in(address: Str) -> Calls? { calls.from_link(try address.strip_prefix("/#evening=")) }

fn link_to_own_half() -> Text { link_to_evening([Call(Lesson.own_half.scene())]) }

test "an evening's link replaces only the list, as one step, and a cut one changes nothing" {
  set_time_limit(120s)
  sender = open_sample_evening()
  edit_sample_evening(sender)
  address = copied_evening(sender)
  tab = open_tab("/", browser: "another")
  add_calls(tab, ["Behind the ball"])
  tab.click("Own half")
  tab.close()

  opened = open_tab(address, browser: "another")
  expect shown_calls(opened) == edited_evening and opened.address() == "/"
  expect (calls_in(copied_evening(opened)) else []).map(it => it.scene)
    == [Lesson.got_away, :dead_level, :blink_late, :two_wrongs].map(it => it.scene())
  opened.click("Explore")
  expect copied_scene(opened) == Lesson.own_half.scene() and opened.is_disabled("Undo")
  opened.click("Evening")
  opened.click("Undo")
  expect listed(opened) == ["Behind the ball"] and opened.is_disabled("Undo")
  opened.reload()
  expect listed(opened) == ["Behind the ball"]

  cut = open_tab(address.first_bytes(address.size / 2), browser: "another")
  expect cut.is_visible("That link is damaged, so your evening is as it was.")
  expect listed(cut) == ["Behind the ball"] and cut.is_disabled("Undo") and cut.address() == "/"
}

test "the largest evening comes back exactly from its link, none of which goes to the host" {
  set_time_limit(120s)
  largest = List.filled_by(20, index => {
    var scene = Lesson.miles_off.scene()
    scene.assistant.delay = index * 10
    for team in [squads.Team.attack, :attack, :defence, :defence] {
      squads.add(edit scene.play, team)
    }

    Call { name: "{index.zero_pad(2)}{"🥅".repeat(38)}", scene }
  })

  tab = open_tab(link_to_evening(largest))
  tab.reload()
  tab.click("Add to evening")
  address = copied_evening(tab)
  expect calls_in(address) == largest and address.cut('#').0 == "/"
  expect listed(open_tab(address, browser: "another")) == largest.map(it => it.name)
}

test "an evening's link opens when it's pasted into an open page, and twice is one step" {
  tab = open_tab("/")
  add_calls(tab, ["Dead level"])
  for _ in 0..2 { tab.visit(link_to_own_half()) }
  expect shown_calls(tab) == ["Own half"] and tab.address() == "/"
  tab.click("Undo")

  // There's still the first step to undo, so the page wasn't reloaded.
  expect listed(tab) == ["Dead level"] and tab.is_enabled("Undo")
}

test "if the browser won't save, a reload still opens the evening's link" {
  tab = open_blank_tab()
  tab.set_storage_full(true)
  tab.visit(link_to_own_half())
  tab.reload()
  expect listed(tab) == ["Own half"]
}

test "a reload doesn't open an evening that's only there to be copied"
    with Copier = RefusingCopier {} {
  tab = open_tab("/")
  add_calls(tab, ["Own half"])
  click_each(tab, ["Copy link", "Evening", "Copy link", "Remove: Own half"])
  expect tab.address() == link_to_own_half()
  tab.reload()
  expect listed(tab) == [] and tab.address() == "/"
}

test "Back to an evening that was only there to be copied leaves the list as it is"
    with Copier = RefusingCopier {} {
  tab = open_tab("/")
  add_calls(tab, ["Dead level"])
  click_each(tab, ["Evening", "Copy link"])
  tab.visit(each(link_to(Lesson.two_wrongs.scene()), link_to_own_half()))
  tab.click("Explore")
  add_calls(tab, ["Miles off!"])
  kept = listed(tab)
  tab.back()
  expect listed(tab) == kept and tab.address() == "/"
}

test "an evening that was there to be copied still opens when it's pasted in after another link"
    with Copier = RefusingCopier {} {
  tab = open_tab("/")
  add_calls(tab, ["Dead level"])
  click_each(tab, ["Evening", "Copy link"])
  offered = tab.address()
  tab.visit(link_to_own_half())
  tab.visit(offered)
  expect listed(tab) == ["Dead level"]
}

test "Copy link says what it copied" {
  tab = open_tab("/")
  tab.click("Copy link")
  expect tab.is_visible("Copied a link to this setup.")
  click_each(tab, ["Compare", "Copy link"])
  expect tab.is_visible("Copied a link to setup A.")
  click_each(tab, ["Copy from A", "Copy link"])
  expect tab.is_visible("Copied a link to setup B.")
  click_each(tab, ["Evening", "Copy link"])
  expect tab.is_visible("Copied a link to the evening.")
}

test "an empty evening's link empties the list, as one step" {
  tab = open_tab("/")
  address = copied_evening(tab)
  expect address == "/#evening=W10"
  tab.click("Explore")
  add_calls(tab, ["Dead level"])
  tab.visit(address)
  expect listed(tab) == [] and not tab.screen().contains("damaged")
  tab.click("Undo")
  expect listed(tab) == ["Dead level"]
}
