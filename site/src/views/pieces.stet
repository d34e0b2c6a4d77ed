// The pieces as they look from above. Each is drawn around the origin.
import ../drawing/cast { Kit, defender_kit }
import ../rules/scene { Piece, Scene }

pub view PieceShape(scene: Scene, piece: Piece) {
  match piece {
    :attacker(index) => {
      if index == scene.play.receiver { <circle class="receiver" r="14"/> }
      <Counter shirt={scene.play.attackers[index].shirt} kit={:attacker}/>
    }
    :defender(index) => {
      shirt = scene.play.defenders[index].shirt
      <Counter shirt={shirt} kit={defender_kit(shirt)}/>
    }
    :ball => <Ball/>
    :assistant => <FlagCounter/>
  }
}

pub view Counter(shirt: Int, kit: Kit) {
  <g class="counter kit-{kit.name}">
    <circle r="11"/>
    <text y="4.5">"{shirt}"</text>
  </g>
}

pub view Ball() {
  <circle class="ball" r="7"/>
  <path
    class="patches"
    d="M0 -3L2.9 -.9L1.8 2.4H-1.8L-2.9 -.9ZM0 -3V-7M2.9 -.9L6.7 -2.2M1.8 2.4L4.1 5.7M-1.8 2.4L-4.1 5.7M-2.9 -.9L-6.7 -2.2"
  />
}

view FlagCounter() {
  <circle class="assistant" r="13"/>
  <path class="flag" d="M-4 7V-7H6V1H-4"/>
}
