import test_tabs { open_blank_tab, open_tab }
import ../helpers { amounts, copied_scene, link_to, open_scene }
import ../rules/lessons { Lesson }

with test_tabs

test "a copied link opens the same setup" {
  tab = open_tab("/")
  tab.click("The one that got away")
  tab.press_in("Attacker 7", "right")
  tab.click("Copy link")
  copied = tab.copied() else panic("nothing was copied")
  query = copied.cut('?').1 else panic("the link has no setup")
  expect amounts(open_tab("/?{query}")) == ["+0.90 m", "−1.36 m", "0.00 m", "−0.46 m"]
}

test "a damaged link is explained" {
  tab = open_tab("/?setup=nonsense")
  expect tab.is_visible("That link is damaged, so here’s the first scene instead.")
  expect amounts(tab)[3] == "+2.90 m"
}

test "a link opens over the kept A as one step, and a reload keeps a later change" {
  open_tab("/").click("Dead level")
  tab = open_scene(Lesson.out_of_line.scene())
  expect copied_scene(tab) == Lesson.out_of_line.scene()
  tab.click("Undo")
  expect copied_scene(tab) == Lesson.dead_level.scene() and tab.is_disabled("Undo")
  tab.click("Redo")
  expect copied_scene(tab) == Lesson.out_of_line.scene()
  tab.press_in("Attacker 9", "right")
  tab.reload()
  expect amounts(tab) == ["−0.90 m", "+3.00 m", "0.00 m", "+2.10 m"]
}

test "a link's setup is kept, and there's nothing to undo unless a different one was" {
  for _ in 0..2 {
    expect open_scene(Lesson.own_half.scene()).is_disabled("Undo")
  }

  expect copied_scene(open_tab("/")) == Lesson.own_half.scene()
}

test "a link that's been undone doesn't come back at a reload" {
  open_tab("/").click("Dead level")
  tab = open_scene(Lesson.miles_off.scene())
  tab.click("Undo")
  tab.reload()
  expect copied_scene(tab) == Lesson.dead_level.scene()
}

test "a damaged link leaves the kept A showing" {
  open_tab("/").click("Dead level")
  tab = open_tab("/?setup=nonsense")
  expect tab.is_visible("That link is damaged, so here’s your kept setup instead.")
  expect copied_scene(tab) == Lesson.dead_level.scene() and tab.is_disabled("Undo")
}

test "if the browser won't save, a reload still opens the link" {
  tab = open_blank_tab()
  tab.set_storage_full(true)
  tab.visit(link_to(Lesson.own_half.scene()))
  tab.reload()
  expect copied_scene(tab) == Lesson.own_half.scene()
}

data RefusingCopier {}

RefusingCopier is Copier {
  fn write(self, text: Str) -> Copier.write { :ok(false) }
}

test "a reload doesn't open a link that's only there to be copied" with Copier = RefusingCopier {} {
  tab = open_tab("/")
  tab.click("Dead level")
  tab.click("Copy link")
  offered = tab.address()
  expect offered.contains("setup=")
  tab.press_in("Attacker 9", "right")
  tab.reload()
  expect amounts(tab)[0] == "+0.10 m"
  tab.visit(offered)
  expect amounts(tab)[0] == "0.00 m"
}
