// What the page tests share: ways to open the page, to work it, and to read back what it shows.
import test_tabs { BrowserTab, css, open_tab }
import url
import vectors { vec2 }
import ./drawing/points { Point }
import ./rules/calls { Calls }
import ./rules/link
import ./rules/scene { Scene }
import ./rules/working { Step }
import ./state/board { Slot }

pub fn link_to(scene: Scene) -> Text {
  address: Href = "/?setup={link.write(scene)}"
  "{address}"
}

pub fn link_to_evening(list: Calls) -> Text { "/#evening={calls.to_link(list)}" }

pub fn open_scene(scene: Scene) -> BrowserTab { open_tab(link_to(scene)) }

pub fn click_each(tab: BrowserTab, controls: [Text]) {
  for control in controls { tab.click(control) }
}

// The whole of the setup that was last touched, as its link gives it.
pub fn copied_scene(tab: BrowserTab) -> Scene {
  tab.click("Copy link")
  address = tab.copied() else panic("nothing was copied")
  text = url.find_param(address.cut('?').1 else "", "setup") else panic("the link has no setup")
  link.read(text) else panic("the link is damaged")
}

pub fn overhead() -> Text { css(".overhead > svg") }

// These two are for Compare, which has two of everything.
pub fn pitch_in(slot: Slot) -> Text { css(".setup-{slot.name} .overhead > svg") }

pub fn receiver_in(slot: Slot) -> Text { css(".setup-{slot.name} [aria-label='Attacker 9']") }

fn read_point(text: Str) -> Point {
  [x, y] = text.words().list().filter_map(it => it.to_float()) else panic("expected two numbers")
  vec2(x, y)
}

// Where an element has been moved to in its picture.
pub fn place_of(tab: BrowserTab, target: Str) -> Point {
  transform = tab.attribute(target, "transform") else panic("it has no transform")
  read_point(transform.replace("translate(", "").cut(')').0)
}

// The points of a path, in its picture.
pub fn points_of(tab: BrowserTab, selector: Str) -> List<Point> {
  path = tab.attribute(css(selector), "d") else panic("it isn't a path")
  path.replace("M", "L").split('L').list().filter(it => not it.is_empty()).map(read_point)
}

// Measures a point of the overhead picture against the painted pitch, which is 105 m long.
pub fn in_metres(tab: BrowserTab, at: Point) -> Text {
  corners = points_of(tab, ".overhead .grass")
  metre = (corners[1].x - corners[0].x) / 105.0
  x = (at.x - corners[0].x) / metre - 52.5
  y = (corners[0].y - at.y) / metre
  "{x.to_fixed(1)}, {y.to_fixed(1)}"
}

pub fn drawn_at(tab: BrowserTab, piece: Str) -> Text { in_metres(tab, place_of(tab, piece)) }

pub fn from_metres(tab: BrowserTab, x: F64, y: F64) -> Point {
  corners = points_of(tab, ".overhead .grass")
  corners[0] + vec2(x + 52.5, -y) * ((corners[1].x - corners[0].x) / 105.0)
}

// Drags a piece to a spot that's given in metres, and doesn't let go.
pub fn carry(tab: BrowserTab, piece: Str, x: F64, y: F64) {
  (from, to) = (place_of(tab, piece), from_metres(tab, x, y))
  tab.point_at(overhead(), from.x, from.y)
  tab.pointer_down()
  tab.point_at(overhead(), to.x, to.y)
}

// The teaching scene that Explore is showing, if any.
pub fn shown_lesson(tab: BrowserTab) -> Text? {
  tab.texts(css(".lessons [aria-pressed='true']")).first()
}

// The four figures of the working.
pub fn amounts(tab: BrowserTab) -> List<Text> { tab.texts(css(".working .amount")) }

// A length in units of its last decimal place, so "−0.40 m" is -40 and "−0.4" is -4.
pub fn read_length(figure: Str) -> Int {
  figure.replace("−", "-").replace(".", "").replace(" m", "").to_int() else panic("not a length")
}

// A column of the table in Compare or in the debrief, counting from 1.
pub fn column(tab: BrowserTab, number: Int) -> List<Text> {
  tab.texts(css("tbody tr > :nth-child({number})"))
}

pub fn light(tab: BrowserTab, step: Step) { tab.click(css(".working .step-{step.name} > button")) }

// Gets to a control as someone with only a keyboard has to, past everything that's on the way.
pub fn walk_to(tab: BrowserTab, target: Str, key: Str = "tab") {
  for _ in 0..60 {
    if tab.is_focused(target) { return }
    tab.press(key)
  }

  panic("the keyboard never gets there")
}

// An evening with two calls that are wrongly flagged, one that's missed and two that are right.
pub const sample_evening: List<Text> = [
  "Miles off!",
  "The one that got away",
  "A blink late",
  "Dead level",
  "Two wrongs",
]

// Adds these teaching scenes to the evening, from Explore.
pub fn add_calls(tab: BrowserTab, titles: [Text]) {
  for title in titles {
    tab.click(title)
    tab.click("Add to evening")
  }
}

pub fn open_sample_evening() -> BrowserTab {
  tab = open_tab("/")
  add_calls(tab, sample_evening)
  tab
}

// The names on Evening, read without pressing anything.
pub fn shown_calls(tab: BrowserTab) -> List<Text> { tab.texts(css(".entry .name")) }

// Opens Evening first.
pub fn listed(tab: BrowserTab) -> List<Text> {
  tab.click("Evening")
  shown_calls(tab)
}

pub const edited_evening: List<Text> = [
  "The one that got away",
  "Zoë's 50% & #1",
  "A blink late",
  "Two wrongs",
]

// Turns the sample evening into the edited one, by a rename, a move and a removal.
pub fn edit_sample_evening(tab: BrowserTab) {
  tab.click("Evening")
  tab.click("Rename: Dead level")
  tab.type("Name", "  Zoë's 50% & #1  ")
  tab.press("enter")
  tab.press_in("Move Zoë's 50% & #1", "enter")
  tab.press("up")
  tab.press("enter")
  tab.click("Remove: Miles off!")
}

pub fn run_the_evening(tab: BrowserTab) {
  tab.click("Quiz")
  tab.click("Run the evening")
}

pub fn debrief_rows(tab: BrowserTab) -> List<Text> { tab.texts(css(".debrief tbody tr")) }

// The room's and then the assistant's, read without pressing anything.
pub fn shown_scores(tab: BrowserTab) -> List<Text> {
  [room, assistant] = tab.texts(css(".score b")) else panic("expected two scores")
  expect tab.texts(css(".score span")) == ["The room {room}", "The assistant {assistant}"]
  [room, assistant]
}

// Opens Quiz first.
pub fn scored(tab: BrowserTab) -> List<Text> {
  tab.click("Quiz")
  shown_scores(tab)
}
