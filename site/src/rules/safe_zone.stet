// Everywhere that the assistant could stand and still make the right call, with the same running
// speed and the same delay. Each such place is either good, or right only by luck.
import ./law { Verdict }
import ./pitch { goal_line, grid }
import ./scene { Assistant, Eye, Scene, Setback }
import ./sight { look }
import ./working { work_out }

// The places in a lane are numbered from the halfway line, a grid step apart.
const last_place = goal_line / grid

// No good place is further than this from the offside line.
const good_reach = 200 / grid

pub type Place = Int where 0 <= it <= last_place

// A run of neighbouring places, with both ends included.
pub type Stretch { pub readonly first: Place, pub readonly last: Place }
  // A backwards one would have no places, but would still be shaded.
  claim @first <= @last

pub fn Stretch.has(self, place: Int) -> Bool { @first <= place <= @last }

// What the working would say, if the assistant were moved to this place.
pub spec fn is_right_from(scene: Scene, place: Place, back: Setback) -> Bool {
  assistant = Assistant { ..scene.assistant, eye: Eye { x: place * grid, back } }
  work_out(Scene { play: scene.play, assistant }).is_right()
}

// A place is good if it's within 2 m of the offside line, and the call is right all the way there.
pub spec fn is_good(scene: Scene, place: Place, back: Setback) -> Bool {
  (x, line) = (place * grid, scene.play.line().x)
  -200 <= x - line <= 200 and every other in 0..=last_place {
    if min(x, line) <= other * grid <= max(x, line) { is_right_from(scene, other, back) }
  }
}

// The good places in one lane, which are always all together.
pub fn good_stretch(scene: Scene, back: Setback) -> Stretch? {
  claim every place in 0..=last_place {
    (result?.has(place) == true) == is_good(scene, place, back)
  }

  // With no delay, standing in line is always good. So if no place is, the glance is to blame.
  spec level = scene.play.line().x / grid
  claim if scene.assistant.delay == 0 { result?.has(level) == true }
  claim (result is none) == not is_right_from(scene, level, back)

  truth = scene.play.verdict()
  in_line = scene.play.line().x / grid
  if call_from(scene, in_line, back) != truth { return none }

  var first = in_line, last = in_line
  while first > max(in_line - good_reach, 0) and call_from(scene, first - 1, back) == truth {
    invariant max(in_line - good_reach, 0) <= first <= in_line
    invariant every place in first..=in_line { is_right_from(scene, place, back) }

    first -= 1
  }

  while last < min(in_line + good_reach, last_place) and call_from(scene, last + 1, back) == truth {
    invariant in_line <= last <= min(in_line + good_reach, last_place)
    invariant every place in in_line..=last { is_right_from(scene, place, back) }

    last += 1
  }

  Stretch { first, last }
}

// Tries every place in one lane, since the lucky ones needn't be all together.
pub fn lucky_stretches(scene: Scene, back: Setback) -> List<Stretch> {
  // Good and lucky places together are just those with a right call, and no place is both.
  claim every place in 0..=last_place {
    is_in_good = good_stretch(scene, back)?.has(place) == true
    is_in_lucky = result.any(it => it.has(place))
    (is_in_good or is_in_lucky) == is_right_from(scene, place, back)
      and not (is_in_good and is_in_lucky)
  }

  // This runs throughout a drag, so it finds just the call from each place, and not its working.
  truth = scene.play.verdict()
  good = good_stretch(scene, back)
  gather(List.filled_by(last_place + 1, place => {
    good?.has(place) != true and call_from(scene, place, back) == truth
  }))
}

fn call_from(scene: Scene, place: Place, back: Setback) -> Verdict {
  claim (result == scene.play.verdict()) == is_right_from(scene, place, back)

  assistant = Assistant { ..scene.assistant, eye: Eye { x: place * grid, back } }
  law.verdict(look(Scene { play: scene.play, assistant }, assistant.delay).margin())
}

fn gather(is_lucky: [Bool]) -> List<Stretch> {
  require is_lucky.size == last_place + 1
  claim every place in 0..=last_place { result.any(it => it.has(place)) == is_lucky[place] }

  var stretches = List<Stretch>(), first = 0
  for place in 0..=last_place {
    invariant 0 <= first <= place and every open in first..place { is_lucky[open] }
    invariant every stretch in stretches { stretch.last < first }
    invariant every done in 0..first { stretches.any(it => it.has(done)) == is_lucky[done] }

    if is_lucky[place] { continue }
    if first < place { stretches.push(Stretch { first, last: place - 1 }) }
    first = place + 1
  }

  if first <= last_place { stretches.push(Stretch { first, last: last_place }) }
  stretches
}
