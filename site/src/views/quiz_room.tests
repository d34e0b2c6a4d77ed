import test_tabs { BrowserTab, css, open_tab }
import ../helpers { amounts }

with test_tabs

fn score(tab: BrowserTab) -> List<Text> { tab.texts(css(".score span")) }

test "the coach's setup is asked with its answer hidden, and then shown" {
  tab = open_tab("/")
  tab.click("Quiz")
  giveaways = [".overhead", ".working", ".true-line", ".measure", ".triangles", ".key"]
  expect giveaways.all(it => tab.count(css(it)) == 0) and not tab.screen().contains("0.40")
  expect tab.texts(css(".moment")) == ["0.20 s after the kick"]
  tab.click("Give the room a clue")
  expect tab.is_visible("The assistant was 1.50 m goal-side, and looked 0.20 s late.")
  tab.click("Onside")
  expect tab.is_visible("The room is right! He was 0.40 m onside.")
  expect score(tab) == ["The room 1 of 1", "The assistant 0 of 1"]
  tab.click(css(".working .step-angle > button"))
  expect giveaways.all(it => tab.count(css(it)) > 0)
}

test "changing an answered scene changes neither the score nor the coach's setup" {
  tab = open_tab("/")
  tab.click("Dead level")
  tab.click("Quiz")
  tab.click("Offside")
  tab.press_in("Attacker 9", "right")
  expect amounts(tab)[0] == "+0.10 m"
  tab.click("Explore")
  expect amounts(tab)[0] == "0.00 m"
  tab.click("Quiz")
  expect tab.is_visible("Not this time. He was level, so onside.")
  expect score(tab) == ["The room 0 of 1", "The assistant 1 of 1"]
}

test "new calls are scored by their working, and skipped ones aren't scored" {
  tab = open_tab("/")
  tab.click("Quiz")
  var room = 0, assistant = 0
  for _ in 0..8 {
    tab.click("Skip")
    tab.click("Offside")
    is_off = amounts(tab).map(it => it.starts_with("+"))
    if is_off[0] { room += 1 }
    if is_off[0] == is_off[3] { assistant += 1 }
    tab.click("Next call")
  }

  expect score(tab) == ["The room {room} of 8", "The assistant {assistant} of 8"]
  tab.click("Start again")
  tab.click("Ask my setup")
  tab.click("Offside")
  expect amounts(tab)[3] == "+2.90 m" and score(tab) == ["The room 0 of 1", "The assistant 0 of 1"]
}
