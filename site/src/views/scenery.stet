// The river, the mud and the desert. They have an <svg> to themselves, so that the browser needn't
// paint the mud's texture again on every frame.
import ../vector { Vector }
import ./drawing { stand_at, view_box }

const bank = "M -0.7,-2 C -0.2,1 -1.1,3 -0.6,6 S -1,11 -0.5,14 S -0.9,18 -0.6,20"

const flood_line = "M -2,-0.7 C 3,-0.3 6,-1 11,-0.6 S 20,-0.4 24.5,-0.7 Q 26.7,-0.8 26.5,2"
  + " C 26.3,6 26.9,9 26.5,12 S 27,18.7 25.4,18.6 C 20,18.3 16,18.8 11,18.5 S 2,18.7 -2,18.5 Z"

pub view Scenery() {
  <svg class="scenery" viewBox={view_box} aria-hidden="true">
    <defs>
      <linearGradient id="drying">
        <stop offset="0" stop-color="#3d2b21"/>
        <stop offset="1" stop-color="#5e402a"/>
      </linearGradient>
      <filter id="wet" x="0" y="0" width="1" height="1">
        <feTurbulence type="fractalNoise" baseFrequency="0.3 0.8" numOctaves="3" seed="4"/>
        <feSpecularLighting
          surfaceScale="0.5"
          specularConstant="0.075"
          specularExponent="16"
          lighting-color="#ffe2bd"
        >
          <feDistantLight azimuth="250" elevation="28"/>
        </feSpecularLighting>
        <feComposite in2="SourceGraphic" operator="atop"/>
      </filter>
      <pattern id="ripples" width="0.8" height="0.7" patternUnits="userSpaceOnUse">
        <path class="ripple" d="M 0.25,0 l 0.3,0.35 l -0.3,0.35"/>
      </pattern>
    </defs>
    <rect class="sand" x="-4" y="-2" width="33" height="22"/>
    <path class="damp" d={flood_line}/>
    <path fill="url(#drying)" filter="url(#wet)" d={flood_line}/>
    <path class="river" d="{bank} H -4 V -2 Z"/>
    <path fill="url(#ripples)" d="{bank} H -4 V -2 Z"/>
    <path class="shallows" d={bank}/>
    <Boat/>
    for y in [0, 2, 6, 7, 12, 16, 17, 19] {
      <Reeds position={Vector { x: -1.0 - F64(y % 3) * 0.15, y: F64(y) }}/>
    }
    <Pyramids/>
    for y in [6, 8, 13, 17, 18] {
      <Palm position={Vector { x: 27.3 + F64(y % 3) * 0.12, y: F64(y) }}/>
    }
    for x in [15, 17, 20] { <House position={Vector { x: F64(x), y: -0.85 }}/> }
  </svg>
}

view Reeds(position: Vector) {
  <g transform={stand_at(position)}>
    for degrees in [-28, 24, -3] {
      <g transform="rotate({degrees})">
        <path class="stem" d="M 0,0 V -26"/>
        <path class="umbel" d="M 0,-22 L -8,-35 Q 0,-41 8,-35 Z"/>
      </g>
    }
  </g>
}

view Palm(position: Vector) {
  <g transform={stand_at(position)}>
    <ellipse class="shade" rx="14" ry="4"/>
    <path class="trunk" d="M 0,0 Q 4,-20 0,-42"/>
    for degrees in [-115, -70, -25, 25, 70, 115] {
      <path
        class="frond"
        transform="translate(0 -42) rotate({degrees})"
        d="M 0,0 Q -8,-13 0,-25 Q 6,-13 0,0"
      />
    }
  </g>
}

view House(position: Vector) {
  <g transform={stand_at(position)}>
    <path class="sunlit" d="M -18,0 L -16,-20 H 4 V -13 H 17 L 18,0 Z"/>
    <path
      class="timber"
      d="M -10,0 v -12 h 7 v 12 Z M 8,-9 h 4 v 4 h -4 Z M -18,-22 h 24 v 2 h -24 Z"
    />
  </g>
}

view Pyramids() {
  <g transform={stand_at(Vector { x: 27.55, y: 1.2 })}>
    <path class="sunlit" d="M -24,0 L 0,-34 L 9,3 Z M -18,-44 L -2,-68 L 4,-42 Z"/>
    <path class="shaded" d="M 9,3 L 0,-34 L 24,-4 Z M 4,-42 L -2,-68 L 15,-47 Z"/>
  </g>
}

view Boat() {
  <g transform={stand_at(Vector { x: -2.2, y: 10.0 })}>
    <path class="sunlit" d="M -16,-42 H 16 Q 21,-28 16,-14 H -16 Q -11,-28 -16,-42"/>
    <path class="timber" d="M -1,-47 h 2 V 0 h -2 Z M -18,-43 h 36 v 2 h -36 Z"/>
    <path class="hull" d="M -30,-16 Q -22,-4 0,-4 T 30,-16 Q 26,6 0,6 T -30,-16"/>
  </g>
}
