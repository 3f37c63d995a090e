import ../pose { Pose }
import ../vector { Vector }
import ./drawing { points, stand_at }

pub view Surveyor(position: Vector, pose: Pose) {
  live facing = if pose.faces_west { -1 } else { 1 }

  <g class="surveyor" transform={stand_at(position)}>
    <g class="figure">
      <ellipse class="footing" rx="9" ry="4"/>
      <g transform="rotate({pose.lean_degrees.to_fixed(1)}) scale({@facing} 1)">
        <Leg degrees={-pose.leg_degrees - 6.0}/>
        <Leg degrees={pose.leg_degrees + 6.0}/>
        <path class="dress" d="M -6,-38 H 6 L 4,-28 L 8,-14 H -8 L -4,-28 Z"/>
        <path class="sash" d="M 4,-27 H -4 q -6,{pose.leg_degrees / 10.0} -11,5"/>
        <path class="limb" d="M -3,-36 L -6,-28 L 0,-25 M 4,-36 L 8,-29 L 2,-25"/>
        <path class="face" d="M -3,-51 H 6 L 9,-44 L 7,-43 Q 7,-38 -2,-38 Z"/>
        <path
          class="hair"
          d="M 7,-49 Q 5,-56 -3,-54 Q -10,-51 -9,-36 H 0 L 1,-48 Z M 3,-46 q 2,-2 4,0 q -2,1.5 -4,0"
        />
        <path class="headband" d="M -8,-48 L 6,-50.5"/>
      </g>
    </g>
  </g>
}

view Leg(degrees: F64) {
  <path
    class="limb"
    transform="rotate({degrees.to_fixed(1)} 0 -20)"
    d="M 0,-20 L 1,-10 L -1,-1 h 4"
  />
}

pub view Wake(pose: Pose) {
  <polyline class="trail" points={points(pose.trail)}/>
  <polyline class="trail" points={points(pose.trail[pose.trail.size / 2..])}/>
  for i, splash in pose.splashes key i {
    <circle class="splash" cx={splash.position.x} cy={splash.position.y} r={splash.radius()}/>
  }
}
