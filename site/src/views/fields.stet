// The staked fields, drawn over the true ones, with each farmer standing in their own.
import ../complaint { square_knots }
import ../finish { Finish }
import ../land
import ../polygon { Polygon }
import ../vector { Vector }
import ../verdict { Hearing, Verdict }
import ./drawing { points, stand_at }
import ./people { Face, farmer_names }

pub view Fields(verdict: Verdict, rival: Finish?) {
  for i, field in verdict.true_fields key i {
    <pattern
      id="crop-{i}"
      class="crop-{i % 5}"
      width="0.5"
      height="0.6"
      patternUnits="userSpaceOnUse"
      patternTransform="rotate({i * 67 + 8})"
    >
      <rect width="0.5" height="0.6"/>
      <path d="M 0.1,0.15 L 0.3,0.3 L 0.1,0.45"/>
    </pattern>
    <polygon class="true-field" fill="url(#crop-{i})" points={points(field.corners)}/>
  }
  for i, hearing in verdict.farmers + [verdict.goatherd] key i {
    <path class="lost-ground lost-{i}" d={outlines(hearing.lost_ground)}/>
  }
  if rival is some(against) {
    <path class="rival-fields" d={outlines(against.verdict.staked_fields)}/>
  }
  for i, field in verdict.staked_fields key i {
    <polygon class="staked-field" pathLength="1" points={points(field.corners)}/>
  }
}

fn outlines(polygons: [Polygon]) -> Text {
  polygons.map(piece => "M {points(piece.corners)} Z").join(" ")
}

pub view Villagers(verdict: Verdict) {
  for i, hearing in verdict.farmers key i {
    <Villager
      name={farmer_names[i]}
      person={i}
      hearing={hearing}
      position={verdict.true_fields[i].middle()}
    />
  }
  <Villager
    name="Goatherd"
    person={3}
    hearing={verdict.goatherd}
    position={Vector { x: F64(land.width) + 0.7, y: 10.0 }}
  />
}

view Villager(name: Str, person: Size, hearing: Hearing, position: Vector) {
  live complaint = hearing.complaint

  <g transform={stand_at(position)}>
    <g class="villager figure">
      <g
        class.cheering={@complaint.mood == :delighted}
        class.shaking={@complaint.mood is :angry | :furious}
      >
        <g transform="translate(0 -14) scale(1.3)">
          <Face mood={@complaint.mood} person={person}/>
        </g>
      </g>
      <rect x="-39" y="14" width="78" height="36" rx="6"/>
      <text class="name" y="29">{name}</text>
      <text y="44">"lost {square_knots(@complaint.lost)}"</text>
    </g>
  </g>
}
