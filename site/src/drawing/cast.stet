// Who is in the view from the touchline, and how each is posed.
import vectors { vec2 }
import ./labels { Patch }
import ./perspective { Perspective }
import ./points { Point, path, spot_point }
import ../rules/pass { ball_at, passer_shirt }
import ../rules/pitch { Time }
import ../rules/scene { Play, Player }

pub type Kit = attacker | defender | keeper

pub fn defender_kit(shirt: Int) -> Kit {
  if shirt == 1 { :keeper } else { :defender }
}

// `effort` is from 0 for standing to 1 for a sprint, and `phase` is an angle that turns as he runs.
pub data Pose { faces_goal: Bool, effort: F64, phase: F64 }

pub type Role = player(shirt: Int, kit: Kit, pose: Pose) | ball
pub data Actor { at: Point, role: Role }

pub fn Actor.is_receiver(self, play: Play) -> Bool {
  @role is :player(shirt, :attacker, _) and shirt == play.attacker().shirt
}

// The room that it takes up in the picture. A player's allows for his longest stride.
pub fn Actor.patch(self, lens: Perspective) -> Patch {
  reach = if @role is :ball { vec2(16.0, 16.0) } else { vec2(72.0, 92.0) }
  Patch { middle: lens.to_screen(@at, above: reach.y), reach: reach * lens.scale_at(@at) }
}

// They're in the order to paint them, with the furthest first.
pub fn actors(play: Play, time: Time, lens: Perspective) -> List<Actor> {
  var all = play.defenders.map(it => actor(it, defender_kit(it.shirt), time))
  all += play.attackers.map(it => actor(it, :attacker, time))
  all.push(Actor { at: spot_point(ball_at(play, time)), role: :ball })
  all.push(passer(play, time))
  all.retain(it => lens.can_see(it.at))
  all.sort_with((a, b) => lens.depth(a.at) > lens.depth(b.at))
  all
}

fn actor(player: Player, kit: Kit, time: Time) -> Actor {
  speed = if player.course().is_held_at_edge(time) {
    0.0
  } else {
    F64(player.along).hypot(F64(player.across))
  }

  pose = Pose {
    faces_goal: if player.along == 0 { kit == :attacker } else { player.along > 0 },
    effort: min(speed / 700.0, 1.0).sqrt(),
    phase: F64(time) / 110.0 + F64(player.shirt) * 0.1,
  }

  Actor { at: spot_point(player.at(time)), role: :player(player.shirt, kit, pose) }
}

// His swing is at its fullest as the ball is played.
fn passer(play: Play, time: Time) -> Actor {
  pose = Pose { faces_goal: true, effort: max(1.0 - F64(time.abs()) / 400.0, 0.0), phase: 1.2 }
  Actor {
    at: spot_point(play.ball) - vec2(60.0, 0.0),
    role: :player(passer_shirt, :attacker, pose),
  }
}

// A limb's path is in centimetres from the spot that he stands on. `side` is 1 or -1.
pub fn Pose.leg(self, side: F64) -> Text {
  swing = side * @phase.sin() * @effort * 0.7 + @effort * 0.15
  limb(vec2(side * 8.0, -84.0), 40.0, swing, -@effort * 0.6)
}

pub fn Pose.arm(self, side: F64) -> Text {
  limb(
    vec2(side * 19.0, -140.0),
    26.0,
    side * (0.25 + @phase.sin().abs() * @effort * 0.6),
    @effort * 1.3,
  )
}

fn limb(root: Point, bone: F64, swing: F64, bend: F64) -> Text {
  joint = root + vec2(swing.sin(), swing.cos()) * bone
  path([root, joint, joint + vec2((swing + bend).sin(), (swing + bend).cos()) * bone])
}
