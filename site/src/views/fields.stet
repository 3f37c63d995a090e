// The staked fields, drawn over the true ones, with each farmer standing in their own.
import ../finish { Finish }
import ../land
import ../polygon { Polygon }
import ../vector { Vector }
import ../verdict { Hearing, Person, Verdict }
import ./drawing { points, stand_at }
import ./figures { from_tenths }
import ./people { Face, label_of }

pub view Fields(verdict: Verdict, rival: Finish?) {
  for i, field in verdict.true_fields key i {
    <pattern
      id="crop-{i}"
      class="crop-{i % 5}"
      width="0.5"
      height="0.6"
      patternUnits="userSpaceOnUse"
      patternTransform="rotate({i * 67 + 8})"
    >
      <rect width="0.5" height="0.6"/>
      <path d="M 0.1,0.15 L 0.3,0.3 L 0.1,0.45"/>
    </pattern>
    <polygon class="true-field" fill="url(#crop-{i})" points={points(field.corners)}/>
  }
  for i, hearing in verdict.hearings key i {
    <path class="lost-ground lost-{i}" d={outlines(hearing.lost_ground)}/>
  }
  if rival is some(against) {
    <path class="rival-fields" d={outlines(against.verdict.staked_fields)}/>
  }
  for i, field in verdict.staked_fields key i {
    <polygon class="staked-field" pathLength="1" points={points(field.corners)}/>
  }
}

fn outlines(polygons: [Polygon]) -> Text {
  polygons.map(piece => "M {points(piece.corners)} Z").join(" ")
}

pub view Villagers(verdict: Verdict) {
  for i, hearing in verdict.hearings key i {
    <Villager hearing={hearing} position={home_of(hearing.person, verdict)}/>
  }
}

// Everyone stands on their own ground, which for the goatherd is the desert's edge.
fn home_of(person: Person, verdict: Verdict) -> Vector {
  match person {
    :farmer(field) => verdict.true_fields[field].middle()
    :goatherd => Vector { x: F64(land.width) + 0.7, y: 10.0 }
  }
}

view Villager(hearing: Hearing, position: Vector) {
  live complaint = hearing.complaint

  <g transform={stand_at(position)}>
    <g class="villager figure">
      <g
        class.cheering={@complaint.mood == :delighted}
        class.shaking={@complaint.mood is :angry | :furious}
      >
        <g transform="translate(0 -14) scale(1.3)">
          <Face person={hearing.person} mood={@complaint.mood}/>
        </g>
      </g>
      <rect x="-39" y="14" width="78" height="36" rx="6"/>
      <text class="name" y="29">{label_of(hearing.person)}</text>
      <text y="44">"lost {from_tenths(@complaint.lost)}"</text>
    </g>
  </g>
}
