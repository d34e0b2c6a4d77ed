// Where a straight run takes a player. He stops altogether where it would first leave the pitch.
// Before the kick he's on the same line, and waits at the edge if need be.
import ./pitch {
  Speed, Spot, Time, distance_run, divide_rounding, far_touchline, goal_line, rear_edge,
}

pub data Course { from: Spot, along: Speed, across: Speed }

// A time after the kick as an exact fraction, since a run can meet an edge between milliseconds.
data Seconds { top: Time, bottom: Int } where 1 <= bottom <= 1000

// One direction of a course, between two opposite edges that are measured from where it starts.
data Axis { speed: Speed, low: Int, high: Int } where -10_000 <= low <= 0 <= high <= 10_000

fn Course.lengthways(self) -> Axis {
  Axis { speed: @along, low: rear_edge - @from.x, high: goal_line - @from.x }
}

fn Course.sideways(self) -> Axis {
  Axis { speed: @across, low: -@from.y, high: far_touchline - @from.y }
}

pub fn Course.at(self, time: Time) -> Spot {
  claim is_on_line(self, result)
  claim is_end_of_run(self, time, result)
  claim if time == 0 or (@along == 0 and @across == 0) { result == @from }
  claim never panics

  (lengthways, sideways) = (@lengthways(), @sideways())
  whole = Seconds { top: time, bottom: 1000 }
  first = lengthways.cut_short(whole)
  running = sideways.cut_short(first)
  proof {
    // The second cut can't undo the first, and rounding keeps him on the pitch both ways.
    a_shorter_run_fits(lengthways, running, first)
    rounding_stays_between(lengthways, running)
    rounding_stays_between(sideways, running)

    // The edge that he's at is the one that cut the time last.
    if not sideways.fits(first) {
      if sideways.fits(whole) { a_shorter_run_fits(sideways, first, whole) }
      meeting_an_edge(sideways, lengthways, first, running)
    } else if not lengthways.fits(whole) {
      meeting_an_edge(lengthways, sideways, whole, running)
    }
  }

  Spot { x: @from.x + lengthways.distance(running), y: @from.y + sideways.distance(running) }
}

pub fn Course.is_held_at_edge(self, time: Time) -> Bool {
  whole = Seconds { top: time, bottom: 1000 }
  not (@lengthways().fits(whole) and @sideways().fits(whole))
}

fn Axis.distance(self, time: Seconds) -> Int { divide_rounding(@speed * time.top, time.bottom) }

fn Axis.fits(self, time: Seconds) -> Bool {
  @low * time.bottom <= @speed * time.top <= @high * time.bottom
}

// As much of a time as the run can last without passing either edge.
fn Axis.cut_short(self, time: Seconds) -> Seconds {
  claim @fits(result) and is_part_of(result, time)

  if @fits(time) { return time }
  edge = if @speed * time.top > 0 { @high } else { @low }
  Seconds { top: if @speed > 0 { edge } else { -edge }, bottom: @speed.abs() }
}

// He never leaves the straight line of his run, by more than it takes to round to a centimetre.
pub spec fn is_on_line(course: Course, spot: Spot) -> Bool {
  opaque
  2 * off_line(course, spot) <= course.along.abs() + course.across.abs()
}

// He goes the whole way if he can, and otherwise is where his line meets an edge that he'd pass.
pub spec fn is_end_of_run(course: Course, time: Time, spot: Spot) -> Bool {
  opaque
  end = edge_passed(course.from.x, course.along, time, rear_edge, goal_line)
  side = edge_passed(course.from.y, course.across, time, 0, far_touchline)
  if end is none and side is none {
    spot.x == course.from.x + distance_run(course.along, time)
      and spot.y == course.from.y + distance_run(course.across, time)
  } else {
    (end == spot.x and 2 * off_line(course, spot) <= course.along.abs())
      or (side == spot.y and 2 * off_line(course, spot) <= course.across.abs())
  }
}

// How far a spot is from the line of a run, times the speed of that run.
spec fn off_line(course: Course, spot: Spot) -> Int {
  ((spot.x - course.from.x) * course.across - (spot.y - course.from.y) * course.along).abs()
}

// Which of two opposite edges a run would have passed by this time, if nothing stopped it.
spec fn edge_passed(from: Int, speed: Int, time: Int, low: Int, high: Int) -> Int? {
  thousandths = from * 1000 + speed * time
  if thousandths < low * 1000 { low } else if thousandths > high * 1000 { high } else { none }
}

// Whether one time is between the kick and another.
spec fn is_part_of(part: Seconds, whole: Seconds) -> Bool {
  (0 <= part.top and 0 <= whole.top and part.top * whole.bottom <= whole.top * part.bottom)
    or (part.top <= 0 and whole.top <= 0 and part.top * whole.bottom >= whole.top * part.bottom)
}

proof fn a_shorter_run_fits(axis: Axis, part: Seconds, whole: Seconds) {
  require axis.fits(whole) and is_part_of(part, whole)
  claim axis.fits(part)
}

proof fn rounding_stays_between(axis: Axis, time: Seconds) {
  require axis.fits(time)
  claim axis.low <= axis.distance(time) <= axis.high
}

proof fn meeting_an_edge(axis: Axis, other: Axis, time: Seconds, cut: Seconds) {
  require not axis.fits(time) and cut == axis.cut_short(time)
  claim axis.distance(cut) == (if axis.speed * time.top > 0 { axis.high } else { axis.low })
  claim 2 * (axis.distance(cut) * other.speed - other.distance(cut) * axis.speed).abs()
    <= axis.speed.abs()
}
