// Turns shapes on the grass into SVG paths, for either picture.
import ./perspective { Perspective }
import ./plan { Plan }
import ./points { Point, path }

pub type Camera = overhead(Plan) | touchline(Perspective)

// It's none for a point that's behind the assistant.
pub fn Camera.to_screen(self, at: Point) -> Point? {
  match self {
    :overhead(plan) => plan.to_screen(at)
    :touchline(lens) => if lens.can_see(at) { lens.to_screen(at) } else { none }
  }
}

pub fn Camera.line(self, through: [Point]) -> Text {
  match self {
    :overhead(plan) => path(through.map(it => plan.to_screen(it)))
    :touchline(lens) => segments(lens, through).map(it => path(it)).join("")
  }
}

// The outline has to end where it began.
pub fn Camera.area(self, outline: [Point]) -> Text {
  match self {
    :overhead(_) => @line(outline)
    :touchline(lens) => path(segments(lens, outline).flat_map(it => it))
  }
}

fn segments(lens: Perspective, through: [Point]) -> List<List<Point>> {
  lens.clip(through).map(((from, to)) => [from, to].map(it => lens.to_screen(it)))
}
