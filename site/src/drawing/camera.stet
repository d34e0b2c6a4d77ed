// Turns shapes on the grass into SVG paths.
import ./plan { Plan }
import ./points { Point, path }

pub type Camera = overhead(Plan)

pub fn Camera.line(self, through: [Point]) -> Text {
  match self {
    :overhead(plan) => path(through.map(it => plan.to_screen(it)))
  }
}

pub fn Camera.area(self, corners: [Point]) -> Text { @line(corners) }
