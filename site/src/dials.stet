// The quantities that a slider can vary, and how each is read from a scene and written back.
import ./rules/changes { Change, is_to_assistant }
import ./rules/cure { cure_for }
import ./rules/pitch { far_touchline, top_speed }
import ./rules/rounding { Precision }
import ./rules/scene { Assistant, Piece, Scene, longest_delay }
import ./rules/working { Step, perfectly_watched, work_out }
import ./words

pub type Dial = margin | offset | distance | delay | along(Piece) | across(Piece) | pass_speed

pub fn dials_for(scene: Scene, step: Step) -> List<Dial> {
  match step {
    :truth => [:margin]
    :angle => [:offset, :distance]
    :glance => {
      var dials: List<Dial> = [:delay, :along(:attacker(scene.play.receiver))]
      if scene.play.line().marker is :defender(index) { dials.push(:along(:defender(index))) }
      dials
    }
    :apparent => [:offset, :delay]
  }
}

// A drag can go further than a slider usually does, so the slider stretches to match. `held` is a
// scale that it has to keep, so that it can get back to where it was.
pub fn Dial.limits(self, scene: Scene, held: (Int, Int)?) -> (Int, Int) {
  // One that couldn't hold its value would make it jump at the first touch.
  claim result.0 <= @value(scene) <= result.1

  // It only differs from that scale, or else from the usual one, if the value is beyond it.
  spec wanted = held else usual_limits(self)
  claim result.0 <= wanted.0 and wanted.1 <= result.1
  claim if wanted.0 <= @value(scene) <= wanted.1 { result == wanted }

  (low, high) = held else usual_limits(self)
  (min(low, @value(scene)), max(high, @value(scene)))
}

pub fn Dial.is_in_usual_range(self, scene: Scene) -> Bool {
  @limits(scene, none) == usual_limits(self)
}

table usual_limits(dial: Dial) -> (Int, Int) {
  :margin                 => (-400, 400)
  :offset                 => (-800, 800)
  :distance               => (0, far_touchline)
  :delay                  => (0, longest_delay)
  :along(_) or :across(_) => (-top_speed, top_speed)
  :pass_speed             => (1000, 3000)
}

// The button that turns a dial to zero, where that's worth having.
pub table zero_label(dial: Dial) -> Str? {
  :margin => "Make it level"
  :offset => "Get in line"
  :delay  => "Look on time"
  else    => none
}

pub fn Dial.label(self, scene: Scene) -> Text {
  match self {
    :margin => "{words.attacker_name(scene.play)} is"
    :offset => "Assistant is"
    :distance => "{words.attacker_name(scene.play)} infield"
    :delay => "Delay"
    :along(piece) => "{words.piece_name(scene, piece)}’s run"
    :across(_) => "Run across"
    :pass_speed => "Pass speed"
  }
}

pub fn Dial.value(self, scene: Scene) -> Int {
  match self {
    :margin => scene.play.margin()
    :offset => scene.offset()
    :distance => scene.play.attacker().spot.y
    :delay => scene.assistant.delay
    :along(piece) => scene.run(piece).0
    :across(piece) => scene.run(piece).1
    :pass_speed => scene.play.pass_speed
  }
}

pub fn Dial.reading(self, scene: Scene, precision: Precision) -> Text {
  value = @value(scene)
  match self {
    :margin => words.true_margin(value, precision)
    :offset => words.offset(value, precision)
    :distance => words.metres(value, precision)
    :delay => words.seconds(value)
    :along(_) | :across(_) | :pass_speed => words.speed(value)
  }
}

pub fn Dial.turn(self, scene: Scene, to: Int) -> Change {
  claim if self is :offset | :delay | :along(:assistant) { is_to_assistant(result) }

  attacker = Piece.attacker(scene.play.receiver)
  spot = scene.play.attacker().spot
  match self {
    :margin => :place(attacker, scene.play.line().x + to, spot.y)
    :offset => :place(:assistant, scene.play.line().x + to, -scene.assistant.eye.back)
    :distance => :place(attacker, spot.x, to)
    :delay => :delay(to)
    :along(piece) => :run(piece, to, scene.run(piece).1)
    :across(piece) => :run(piece, scene.run(piece).0, to)
    :pass_speed => :pass_speed(to)
  }
}

pub fn speeds_of(piece: Piece) -> List<Dial> {
  match piece {
    :attacker(_) | :defender(_) => [:along(piece), :across(piece)]
    :ball => [:pass_speed]
    :assistant => [:along(piece), :delay]
  }
}

// "Make it level", "Get in line" and "Look on time" each do just that.
pub proof fn each_zero_button_removes_its_step(scene: Scene) {
  claim work_out(zeroed(scene, :margin)).truth == 0
  claim work_out(zeroed(scene, :offset)).angle == 0
  claim work_out(zeroed(scene, :delay)).glance == 0
}

// A cure is named for just the wrong calls, by which of those buttons would do alone.
pub proof fn the_named_cure_gives_the_right_call(scene: Scene) {
  spec is_wrong = not calls_rightly(scene, scene)
  spec in_line = calls_rightly(zeroed(scene, :offset), scene)
  spec on_time = calls_rightly(zeroed(scene, :delay), scene)

  claim match cure_for(scene) {
    none => not is_wrong
    some(:get_in_line) => is_wrong and in_line and not on_time
    some(:look_on_time) => is_wrong and on_time and not in_line
    some(:either) => is_wrong and in_line and on_time
    some(:both) => is_wrong and not in_line and not on_time
  }

  // The two together always do, in either order.
  claim calls_rightly(zeroed(zeroed(scene, :offset), :delay), scene)
  claim calls_rightly(zeroed(zeroed(scene, :delay), :offset), scene)

  spec eye = perfectly_watched(scene).assistant.eye
  prove identical(zeroed(scene, :offset), Scene {
    ..scene,
    assistant: Assistant { ..scene.assistant, eye },
  })

  prove identical(zeroed(scene, :delay), Scene {
    ..scene,
    assistant: Assistant { ..scene.assistant, delay: 0 },
  })
}

// It goes by the original's truth, so that no cure can count by moving a player.
spec fn calls_rightly(cured: Scene, original: Scene) -> Bool {
  (work_out(cured).apparent > 0) == (original.play.verdict() == :offside)
}

spec fn zeroed(scene: Scene, dial: Dial) -> Scene {
  var changed = scene
  changes.apply(edit changed, dial.turn(scene, 0))
  changed
}
