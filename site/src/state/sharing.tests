import test_tabs { open_tab }
import ../helpers { amounts }

with test_tabs

test "a copied link opens the same setup" {
  tab = open_tab("/")
  tab.click("The one that got away")
  tab.press_in("Attacker 7", "right")
  tab.click("Copy link")
  copied = tab.copied() else panic("nothing was copied")
  query = copied.cut('?').1 else panic("the link has no setup")
  expect amounts(open_tab("/?{query}")) == ["+0.90 m", "−1.36 m", "0.00 m", "−0.46 m"]
}

test "a damaged link is explained" {
  tab = open_tab("/?setup=nonsense")
  expect tab.is_visible("That link is damaged, so here’s the first scene instead.")
  expect amounts(tab)[3] == "+2.90 m"
}
