// Stones are known by the signs carved on them, and stakes by their numbers.

table Sign | title: Str | strokes: Str {
  sun      | "Sun"      | "M -7,0 a 7,7 0 1 0 14,0 a 7,7 0 1 0 -14,0 M -1,0 a 1,1 0 1 0 2,0 a 1,1 0 1 0 -2,0"
  water    | "Water"    | "M -8,-2 l 4,-4 l 4,4 l 4,-4 l 4,4 M -8,6 l 4,-4 l 4,4 l 4,-4 l 4,4"
  ankh     | "Ankh"     | "M 0,9 V 0 C -10,-12 10,-12 0,0 M -6,1 H 6"
  eye      | "Eye"      | "M -8,-2 Q 0,-10 8,-2 Q 0,5 -8,-2 M 0,-3 v 1 M -2,2 v 6 M 1,2 q 3,7 6,4"
  moon     | "Moon"     | "M 3,-8 A 8,8 0 1 0 6,6 A 8,8 0 0 1 3,-8"
}

pub fn name_of(post: Size, stone_count: Size) -> Text {
  if post < stone_count {
    "the {Sign.all[post].title} stone"
  } else {
    "stake {post - stone_count + 1}"
  }
}

pub view Post(post: Size, stone_count: Size) {
  if post < stone_count {
    <ellipse class="shadow" cx="2" cy="3" rx="17" ry="5"/>
    <path class="stone" d="M -13,3 V -19 a 13,12 0 0 1 26,0 V 3 Z"/>
    <path class="sign" transform="translate(0 -14)" d={Sign.all[post].strokes}/>
  } else {
    <ellipse class="shadow" rx="7" ry="3"/>
    <path class="stake" d="M 0,1 L -2.5,-6 V -36 h 5 V -6 Z"/>
    <path class="pennant" d="M 2,-36 h 24 l -4,9 l 4,9 h -24 Z"/>
    <text x="12" y="-22" aria-hidden="true">"{post - stone_count + 1}"</text>
  }
}
