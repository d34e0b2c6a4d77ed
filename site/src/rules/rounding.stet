// The figures that are shown for lengths. They're in centimetres too, so a round one is a multiple
// of ten. Nothing is ever judged by them.
import ./pitch { divide_rounding }
import ./working { Step, Working }

pub type Precision = centimetres | tenths

const tenth = 10

// A scene's working. Pieces are on a grid at the kick, so its true margin is already round.
pub type Exact = Working
  where it.truth % tenth == 0 and it.truth + it.angle + it.glance == it.apparent

// The figure for a length that's in no sum, and isn't a margin.
pub fn Precision.round(self, length: Int) -> Int {
  if self == :centimetres { length } else { nearest(length) }
}

// Rounding each figure by itself would often leave a sum that's out by a tenth.
pub fn Precision.round_working(self, exact: Exact) -> Working {
  if self == :centimetres { return exact }
  at_kick = margin_towards(exact.truth + exact.angle, exact.truth + nearest(exact.angle))
  apparent = margin_towards(exact.apparent, at_kick + nearest(exact.glance))
  glance = towards(exact.glance, apparent - at_kick)
  Working { truth: exact.truth, angle: apparent - glance - exact.truth, glance, apparent }
}

// The figure for a margin that's seen at any moment of the pass that has this working.
pub fn Precision.round_margin(self, margin: Int, exact: Exact) -> Int {
  if self == :centimetres { return margin }
  shown = @round_working(exact)
  if margin == exact.apparent { return shown.apparent }
  if margin == exact.truth + exact.angle { return shown.truth + shown.angle }
  margin_towards(margin, nearest(margin))
}

// The figures for the parts of one step of this working.
pub fn Precision.round_parts(self, parts: [Int], step: Step, exact: Exact) -> List<Int> {
  require parts.size <= 2 and parts.sum() == exact.amount(step)

  if self == :centimetres or parts.is_empty() { return parts }
  total = @round_working(exact).amount(step)
  [first, second] = parts else return [total]
  rest = towards(second, total - nearest(first))
  [total - rest, rest]
}

fn nearest(length: Int) -> Int { divide_rounding(length, tenth) * tenth }

// Of the tenths on either side of a length, the one that's closer to what's wanted.
fn towards(length: Int, wanted: Int) -> Int {
  wanted.clamp(length.floor_div(tenth) * tenth, length.ceil_div(tenth) * tenth)
}

// Level is onside, so an offside can't be rounded down to nothing.
fn margin_towards(margin: Int, wanted: Int) -> Int {
  if 0 < margin < tenth { tenth } else { towards(margin, wanted) }
}
