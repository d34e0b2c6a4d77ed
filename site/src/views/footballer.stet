import ../drawing/cast { Kit, Pose }

// He's drawn in centimetres, and stands on the origin.
pub view Footballer(shirt: Int, kit: Kit, pose: Pose) {
  <g class="kit-{kit.name} skin-{shirt % 4}">
    <ellipse class="shadow" rx="36" ry="6"/>
    <g transform="scale({if pose.faces_goal { 1 } else { -1 }} 1)">
      <path class="arms" d={pose.arm(1.0) + pose.arm(-1.0)}/>
      for side in [-1, 1] {
        <path class="leg" d={pose.leg(F64(side))}/>
        <path class="leg sock" d={pose.leg(F64(side))}/>
      }
      <rect class="shorts" x="-19" y="-98" width="38" height="31" rx="7"/>
      <circle class="hair" cx="-1" cy="-168" r="14"/>
      <circle class="head" cx="2" cy="-163" r="12.5"/>
    </g>
    <rect class="shirt" x="-21" y="-150" width="42" height="59" rx="11"/>
    <text y="-109">"{shirt}"</text>
  </g>
}
