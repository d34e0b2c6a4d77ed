// Each step of the working in words, with the smaller sums that make it up.
import ./rules/pitch { distance_run }
import ./rules/rounding { Precision }
import ./rules/scene { Play, Scene }
import ./rules/sight { look, marker_spot }
import ./rules/working { Step, work_out }
import ./words { attacker_name, marker_name, metres }

pub data Term { label: Text, amount: Int }
pub data Explanation { summary: Text, terms: List<Term> = [] }

pub fn explain(scene: Scene, step: Step, precision: Precision) -> Explanation {
  claim result.terms.sum(it => it.amount) == precision.round_working(work_out(scene)).amount(step)

  Explanation { summary, terms } = explain_exactly(scene, step, precision)
  amounts = precision.round_parts(terms.map(it => it.amount), step, work_out(scene))
  Explanation {
    summary,
    terms: List.filled_by(terms.size, index => Term { ..terms[index], amount: amounts[index] }),
  }
}

// Its words are written to this precision, but its amounts aren't rounded yet.
fn explain_exactly(scene: Scene, step: Step, precision: Precision) -> Explanation {
  claim result.terms.sum(it => it.amount) == work_out(scene).amount(step)
  claim result.terms.size <= 2

  match step {
    :truth => explain_truth(scene.play)
    :angle => explain_angle(scene, precision)
    :glance => explain_glance(scene)
    :apparent => explain_apparent(scene)
  }
}

fn explain_truth(play: Play) -> Explanation {
  line = play.line()
  summary = match line.marker {
    :defender(_) =>
      "At the kick, {marker_name(play, line.marker)} is second-last, and sets the line."
    :ball => "The ball is nearer the goal than the second-last defender, so it sets the line."
    :halfway => "Nobody is offside in his own half, so the line is the halfway line."
  }

  Explanation {
    summary,
    terms: [
      Term { label: "{attacker_name(play)}, from halfway", amount: play.attacker().spot.x },
      Term { label: "Less the line, from halfway", amount: -line.x },
    ],
  }
}

fn explain_angle(scene: Scene, precision: Precision) -> Explanation {
  if scene.offset() == 0 {
    return Explanation {
      summary: "The assistant is looking straight along the offside line, so nothing is distorted.",
    }
  }

  line = scene.play.line()
  sight = look(scene, 0)
  name = marker_name(scene.play, sight.line.marker)
  marker = marker_spot(scene.play, sight.line.marker, 0)
  var summary = "The assistant is {words.offset(scene.offset(), precision)} of the line"
  var terms = List<Term>()
  if sight.line.marker != line.marker {
    terms.push(Term {
      label: "Judging by {name}, not {marker_name(scene.play, line.marker)}",
      amount: line.x - (marker?.x else 0),
    })
  }

  spot = marker
    else return Explanation { summary: "{summary}, but goes by the painted halfway line.", terms }

  // These are the sides of two similar triangles, which meet at the marker.
  (out, beyond, away) = (sight.eye.x - spot.x, sight.attacker.y - spot.y, spot.y + sight.eye.back)
  terms.push(Term {
    label: "{metres(out, precision)} out × {metres(beyond, precision)} beyond ÷ {metres(away, precision)} away",
    amount: spot.x - sight.line.x,
  })

  Explanation {
    summary: "{summary}, and sights through {name}. {attacker_name(scene.play)} is {side(beyond, precision)}.",
    terms,
  }
}

fn side(beyond: Int, precision: Precision) -> Text {
  if beyond == 0 { return "just as far across" }
  "{metres(beyond.abs(), precision)} {if beyond > 0 { "further across" } else { "nearer the touchline" }}"
}

fn explain_glance(scene: Scene) -> Explanation {
  delay = scene.assistant.delay
  if delay == 0 {
    return Explanation {
      summary: "The assistant looks just as the ball is played, so nobody has time to move.",
    }
  }

  attacker = scene.play.attacker()
  run = attacker.at(delay).x - attacker.spot.x
  how = if run == distance_run(attacker.along, delay) {
    "{words.speed(attacker.along)} × {words.seconds(delay)}"
  } else {
    "out of pitch"
  }

  shift = look(scene, delay).line.x - look(scene, 0).line.x
  moves = if shift == 0 {
    "holds still"
  } else if shift > 0 {
    "moves towards goal"
  } else {
    "moves upfield"
  }

  Explanation {
    summary: "The assistant looks across {words.seconds(delay)} after the kick, and judges the picture as it is then.",
    terms: [
      Term { label: "{attacker_name(scene.play)} runs {how}", amount: run },
      Term { label: "The line, as it’s seen, {moves}", amount: -shift },
    ],
  }
}

fn explain_apparent(scene: Scene) -> Explanation {
  working = work_out(scene)
  Explanation {
    summary: "The three steps add up to what the assistant sees.",
    terms: [
      Term { label: "The truth", amount: working.truth },
      Term { label: "Both errors together", amount: working.angle + working.glance },
    ],
  }
}
