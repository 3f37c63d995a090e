import ../hazards { Hazards }
import ../ring { Ring }
import ./drawing { pair, stand_at }

pub view Pools(pools: [Ring]) {
  for i, pool in pools key i {
    <g class="pool" transform="translate({pair(pool.center)}) scale({pool.radius})">
      <path
        class="water"
        transform="rotate({i * 100})"
        d="M 1,0 C 0.9,0.4 0.9,0.8 0.3,0.95 S -0.9,0.8 -0.97,0.2 S -0.9,-0.8 -0.3,-0.93 S 1.2,-0.8 1,0"
      />
      <path class="gleam" d="M -0.55,-0.35 h 0.5 M -0.35,-0.22 h 0.45 M 0.15,0.35 h 0.4"/>
    </g>
  }
}

pub view Hippos(hazards: Hazards, seconds: F64) {
  live soon = hazards.hippos_at(seconds + 0.1)

  for i, hippo in hazards.hippos_at(seconds) key i {
    <g
      class="hippo"
      transform="{stand_at(hippo)} scale({if @soon[i].x < hippo.x { -1 } else { 1 }} 1)"
    >
      <Hippo stride={(seconds * 5.0).sin() * 4.0}/>
    </g>
  }
}

// It's blue, with a lotus on its flank, like the ones that the Egyptians made in faience.
view Hippo(stride: F64) {
  <ellipse class="shadow" cy="17" rx="42" ry="11"/>
  <path class="legs far" d="M -17,0 l {stride},14 M 17,0 l {-stride},14"/>
  <path class="legs" d="M -26,0 l {-stride},17 M 8,0 l {stride},17"/>
  <ellipse class="hide" cx="-8" cy="-10" rx="33" ry="21"/>
  <path
    class="hide"
    d="M 14,-25 q 0,-12 7,-3 Q 32,-31 35,-19 Q 52,-20 50,-3 Q 47,9 30,4 Q 16,4 14,-8"
  />
  <path
    class="ink"
    d="M 28,-20 h 1 M 44,-13 h 1 M 48,-2 Q 38,1 31,-4 M -12,6 V -8 q -11,-3 -11,-13 q 8,3 11,13 q -5,-9 0,-17 q 5,8 0,17 q 3,-10 11,-13 q 0,10 -11,13"
  />
}
