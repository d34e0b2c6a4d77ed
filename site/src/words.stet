// How the page words its figures and names.
import ./rules/law { Marker }
import ./rules/pitch { grid }
import ./rules/rounding { Precision }
import ./rules/safe_zone { good_stretch }
import ./rules/scene { Piece, Play, Player, Scene }
import ./rules/working { Outcome, Working }

pub fn defender_name(player: Player) -> Text {
  if player.shirt == 1 { "Goalkeeper" } else { "Defender {player.shirt}" }
}

pub fn piece_name(scene: Scene, piece: Piece) -> Text {
  match piece {
    :attacker(index) => "Attacker {scene.play.attackers[index].shirt}"
    :defender(index) => defender_name(scene.play.defenders[index])
    :ball => "Ball"
    :assistant => "Assistant"
  }
}

fn hundredths(amount: Int) -> Text {
  sign = if amount < 0 { "−" } else { "" }
  "{sign}{amount.abs() / 100}.{(amount.abs() % 100).zero_pad(2)}"
}

pub fn seconds(milliseconds: Int) -> Text { "{hundredths(milliseconds / 10)} s" }

pub fn moment(time: Int) -> Text {
  if time == 0 { return "At the kick" }
  "{seconds(time.abs())} {if time < 0 { "before" } else { "after" }} the kick"
}

// A length that's part of a sum has to have been rounded along with the rest of that sum.
pub fn metres(centimetres: Int, precision: Precision) -> Text {
  figure = hundredths(precision.round(centimetres))
  "{if precision == :tenths { figure[..figure.size - 1] } else { figure }} m"
}

pub fn signed_metres(centimetres: Int, precision: Precision) -> Text {
  sign = if precision.round(centimetres) > 0 { "+" } else { "" }
  "{sign}{metres(centimetres, precision)}"
}

// The controls set speeds to a tenth, but a link can hold a finer one.
pub fn speed(centimetres_a_second: Int) -> Text {
  places = if centimetres_a_second % 10 == 0 { 1 } else { 2 }
  "{(F64(centimetres_a_second) / 100.0).to_fixed(places).replace("-", "−")} m/s"
}

pub fn true_margin(centimetres: Int, precision: Precision) -> Text {
  margin(centimetres, centimetres, precision)
}

// A margin that's seen during the pass that has this working.
pub fn seen_margin(centimetres: Int, working: Working, precision: Precision) -> Text {
  margin(centimetres, precision.round_margin(centimetres, working), precision)
}

// The words go by the margin itself, and never by its figure.
fn margin(centimetres: Int, figure: Int, precision: Precision) -> Text {
  if centimetres == 0 { return "level, so onside" }
  "{metres(figure.abs(), precision)} {law.verdict(centimetres).name}"
}

// How far the assistant is from the offside line.
pub fn offset(centimetres: Int, precision: Precision) -> Text {
  if centimetres == 0 { return "in line" }
  "{metres(centimetres.abs(), precision)} {if centimetres > 0 { "goal-side" } else { "upfield" }}"
}

// The good stretch of the assistant's own lane.
pub fn advice(scene: Scene, precision: Precision) -> Text {
  good = good_stretch(scene, scene.assistant.eye.back)
    else return "No good place: even in line, the glance is too late."

  if good.first == good.last { return "Good only in line." }
  line = scene.play.line().x
  (first, last) = (good.first * grid - line, good.last * grid - line)
  "Good from {offset(first, precision)} to {offset(last, precision)}."
}

pub fn attacker_name(play: Play) -> Text { "No. {play.attacker().shirt}" }

pub fn marker_name(play: Play, marker: Marker) -> Text {
  match marker {
    :defender(index) if play.defenders[index].shirt == 1 => "the goalkeeper"
    :defender(index) => "defender {play.defenders[index].shirt}"
    :ball => "the ball"
    :halfway => "the halfway line"
  }
}

pub table outcome_name(outcome: Outcome) -> Str {
  :play_on        => "Rightly played on"
  :good_flag      => "Rightly flagged"
  :wrong_flag     => "Wrongly flagged"
  :missed_offside => "Offside missed"
}

expect [-105, -5, 0, 1200].map(it => signed_metres(it, :centimetres))
  == ["−1.05 m", "−0.05 m", "0.00 m", "+12.00 m"]

expect [-105, -4, 0, 4, 5, 1195].map(it => signed_metres(it, :tenths))
  == ["−1.1 m", "0.0 m", "0.0 m", "0.0 m", "+0.1 m", "+12.0 m"]
