// The figures that are shown for lengths. They're in centimetres too, so a round one is a multiple
// of ten. Nothing is ever judged by them.
import ./pitch { divide_rounding }
import ./scene { Scene }
import ./working { Step, Working, work_out }

pub type Precision = centimetres | tenths

const tenth = 10

// A scene's working. Pieces are on a grid at the kick, so its true margin is already round.
pub type Exact = Working
  where it.truth % tenth == 0 and it.truth + it.angle + it.glance == it.apparent

// A round figure is the tenth on either side of its length, or the length itself if that's round.
spec fn may_show(precision: Precision, length: Int, figure: Int) -> Bool {
  match precision {
    :centimetres => figure == length
    :tenths => figure % 10 == 0 and -10 < figure - length < 10
  }
}

// A half goes away from zero.
spec fn is_nearer_tenth(length: Int, figure: Int) -> Bool {
  figure % 10 == 0
    and (if length >= 0 { -5 < figure - length <= 5 } else { -5 <= figure - length < 5 })
}

// Whoever reads the figure makes the same call.
spec fn keeps_the_call(margin: Int, figure: Int) -> Bool { (figure > 0) == (margin > 0) }

// The figure for a length that's in no sum, and isn't a margin.
pub fn Precision.round(self, length: Int) -> Int {
  claim may_show(self, length, result)
  claim if self == :tenths { is_nearer_tenth(length, result) }

  if self == :centimetres { length } else { nearest(length) }
}

// Rounding each figure by itself would often leave a sum that's out by a tenth.
pub fn Precision.round_working(self, exact: Exact) -> Working {
  claim every step: Step { may_show(self, exact.amount(step), result.amount(step)) }
  claim result.truth + result.angle + result.glance == result.apparent
  claim result.truth == exact.truth and keeps_the_call(exact.apparent, result.apparent)

  if self == :centimetres { return exact }
  at_kick = margin_towards(exact.truth + exact.angle, exact.truth + nearest(exact.angle))
  apparent = margin_towards(exact.apparent, at_kick + nearest(exact.glance))
  glance = towards(exact.glance, apparent - at_kick)
  Working { truth: exact.truth, angle: apparent - glance - exact.truth, glance, apparent }
}

// The figure for a margin that's seen at any moment of the pass that has this working.
pub fn Precision.round_margin(self, margin: Int, exact: Exact) -> Int {
  claim may_show(self, margin, result) and keeps_the_call(margin, result)

  // It agrees with the working at the glance and at the kick.
  spec steps = @round_working(exact)
  claim if margin == exact.apparent { result == steps.apparent }
  claim if margin == exact.truth + exact.angle { result == steps.truth + steps.angle }

  if self == :centimetres { return margin }
  shown = @round_working(exact)
  if margin == exact.apparent { return shown.apparent }
  if margin == exact.truth + exact.angle { return shown.truth + shown.angle }
  margin_towards(margin, nearest(margin))
}

// The figures for the parts of one step of this working.
pub fn Precision.round_parts(self, parts: [Int], step: Step, exact: Exact) -> List<Int> {
  require parts.size <= 2 and parts.sum() == exact.amount(step)
  claim result.size == parts.size and result.sum() == @round_working(exact).amount(step)
  claim every index, part in parts { may_show(self, part, result[index]) }

  if self == :centimetres { return parts }
  total = @round_working(exact).amount(step)
  if parts.is_empty() { return [] }
  [first, second] = parts else return [total]
  rest = towards(second, total - nearest(first))
  [total - rest, rest]
}

// No figure of the working leaves its nearer tenth unless the sum or a call needs it to.
pub proof fn the_nearer_tenths_are_used_if_they_will_do(exact: Exact, nearer: Working) {
  require every step: Step { is_nearer_tenth(exact.amount(step), nearer.amount(step)) }
  require nearer.truth + nearer.angle + nearer.glance == nearer.apparent
  require keeps_the_call(exact.truth + exact.angle, nearer.truth + nearer.angle)
  require keeps_the_call(exact.apparent, nearer.apparent)
  claim Precision.tenths.round_working(exact) == nearer
}

// The exception is needed: +0.80 − 1.36 + 0.60 can only come to +0.1 with −1.3 in the middle.
pub proof fn only_a_narrow_offside_lets_the_glance_move_the_angle(one: Exact, other: Exact) {
  require one.truth == other.truth and one.angle == other.angle
  require not (0 < one.apparent < 10) and not (0 < other.apparent < 10)
  claim Precision.tenths.round_working(one).angle == Precision.tenths.round_working(other).angle
}

pub proof fn every_working_can_be_rounded(scene: Scene) {
  claim Exact.of(work_out(scene)) is not none
}

fn nearest(length: Int) -> Int { divide_rounding(length, tenth) * tenth }

// Of the tenths on either side of a length, the one that's closer to what's wanted.
fn towards(length: Int, wanted: Int) -> Int {
  wanted.clamp(length.floor_div(tenth) * tenth, length.ceil_div(tenth) * tenth)
}

// Level is onside, so an offside can't be rounded down to nothing.
fn margin_towards(margin: Int, wanted: Int) -> Int {
  if 0 < margin < tenth { tenth } else { towards(margin, wanted) }
}
