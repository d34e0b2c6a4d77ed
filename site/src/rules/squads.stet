// Bringing players on, and taking them off.
import ./pitch { Spot }
import ./scene { Piece, Play, Player, Shirt, most_attackers, most_defenders }

pub type Team = attack | defence

// In the order that they're handed out. The passer always wears 10.
const attack_shirts: List<Shirt> = [9, 7, 11, 8]
const defence_shirts: List<Shirt> = [1, 3, 5, 6, 4, 2]

pub fn can_add(play: Play, team: Team) -> Bool {
  match team {
    :attack => play.attackers.size < most_attackers
    :defence => play.defenders.size < most_defenders
  }
}

// There has to be an attacker to judge, and a second-last defender to judge him by.
pub fn can_remove(play: Play, piece: Piece) -> Bool {
  match piece {
    :attacker(index) => index != play.receiver
    :defender(_) => play.defenders.size > 2
    :ball | :assistant => false
  }
}

pub fn add(edit play: Play, team: Team) {
  require can_add(play, team)

  spot = free_spot(play)
  match team {
    :attack =>
      play.attackers.push(Player { shirt: free_shirt(attack_shirts, play.attackers), spot })
    :defence =>
      play.defenders.push(Player { shirt: free_shirt(defence_shirts, play.defenders), spot })
  }
}

pub fn remove(edit play: Play, piece: Piece) {
  require can_remove(play, piece)
  claim play.attacker() == (old play).attacker()

  if piece is :defender(index) { _ = play.defenders.remove(index) }
  if piece is :attacker(index) {
    if index < play.receiver { play.receiver -= 1 }
    _ = play.attackers.remove(index)
  }
}

fn free_shirt(shirts: [Shirt], team: [Player]) -> Shirt {
  shirts.first_where(shirt => team.all(it => it.shirt != shirt)) else panic("the team is full")
}

// A newcomer starts behind the offside line, and as far from the others as he can.
fn free_spot(play: Play) -> Spot {
  taken = (play.attackers + play.defenders).map(it => it.spot) + [play.ball]
  choices = List.filled_by(10, row => Spot.nearest(play.line().x - 900, 200 + row * 300))
  choices.sorted_by(spot => -clearance(spot, taken))[0]
}

fn clearance(spot: Spot, taken: [Spot]) -> Int {
  taken.map(it => (it.x - spot.x).pow(2) + (it.y - spot.y).pow(2)).min() else 0
}
