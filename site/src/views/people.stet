// The villagers: their names, their faces and what they have to say.
import ../complaint { Mood }
import ../verdict { Person }

const farmer_names: List<Text> = [
  "Nebet", "Paneb", "Tiye", "Hori", "Merit", "Ipuy", "Kiya", "Senbi",
]

// How a sentence about them begins.
pub fn name_of(person: Person) -> Text {
  match person {
    :farmer(field) => farmer_names[field]
    :goatherd => "The goatherd"
  }
}

// A label on the map has no room for "The".
pub fn label_of(person: Person) -> Text {
  if person == :goatherd { "Goatherd" } else { name_of(person) }
}

// A wig and a headband, which people.css colors.
table Look            | wig_length: Int {
  black_and_gold      | 16
  white_and_blue      | 6
  brown_and_turquoise | 16
  black_and_red       | 6
}

// The farmers take turns with the looks, and the goatherd borrows the last.
fn look_of(person: Person) -> Look {
  match person {
    :farmer(field) => Look.all[field % Look.all.size]
    :goatherd => :black_and_red
  }
}

// Neighbors in the same mood take turns with its sayings.
pub fn saying(person: Person, mood: Mood) -> Text {
  match person {
    :farmer(field) => farmer_saying(mood, field % 4)
    :goatherd => goatherd_saying(mood)
  }
}

table farmer_saying(mood: Mood, turn: Int) -> Str {
  :delighted | 0 => "Just as my mother left it. Have some figs!"
  :delighted | 1 => "Thoth himself held that rope."
  :delighted | 2 => "I shall name my best goose after you."
  :delighted | _ => "The first jar of beer is yours."
  :content   | 0 => "A row of leeks short. I never liked leeks."
  :content   | 1 => "Near enough. The ox won't notice."
  :content   | 2 => "That edge was all thistles anyway."
  :content   | _ => "Last year's surveyor did worse."
  :grumbling | 0 => "I'm sure I had onions over there."
  :grumbling | 1 => "Will my taxes shrink too? I thought not."
  :grumbling | 2 => "Has that rope been in the wash?"
  :grumbling | _ => "Odd. It used to take longer to walk across."
  :angry     | 0 => "That was a whole winter's barley!"
  :angry     | 1 => "My donkey draws a better line!"
  :angry     | 2 => "Give me back my melons!"
  :angry     | _ => "Did you measure it with an eel?"
  :furious   | 0 => "The Vizier shall hear of this!"
  :furious   | 1 => "May a crocodile survey your house!"
  :furious   | 2 => "Field? What field? Where is my field?"
  :furious   | _ => "The flood itself took less!"
}

table goatherd_saying(mood: Mood) -> Str {
  :delighted => "Not a goat goes hungry."
  :content   => "The goats can spare a mouthful."
  :grumbling => "Your stakes are nibbling at my pasture."
  :angry     => "Fence my grass, and they'll eat the barley!"
  :furious   => "Forty goats are coming to live with you."
}

table mouth(mood: Mood) -> Str {
  :delighted => "M -6,6 Q 0,16 6,6 Z"
  :content   => "M -5,8 Q 0,12 5,8"
  :grumbling => "M -5,10 L 5,8"
  :angry     => "M -5,11 Q 0,5 5,11"
  :furious   => "M -6,13 Q 0,0 6,13 Z"
}

// It's about 48 units across, with its middle at the origin.
pub view Face(person: Person, mood: Mood) {
  live frown = Int(mood) * 9 - 12
  live look = look_of(person)

  <g class="mood-{mood.name} look-{@look.name}">
    <circle class="medal" r="24"/>
    <path class="wig" d="M -17,{@look.wig_length} V -4 a 17,17 0 0 1 34,0 V {@look.wig_length} Z"/>
    <path class="head" d="M -12,-11 H 12 V 4 a 12,14 0 0 1 -24,0 Z"/>
    <path class="band" d="M -14,-12 H 14"/>
    for side in [-1, 1] {
      <g transform="scale({side} 1)">
        <path class="eye" d="M 2,-1 Q 5.5,-5 9.5,-1 Q 5.5,2 2,-1 M 9,-1 h 3"/>
        <circle cx="5.5" cy="-1.3" r="1.5"/>
        <path class="line" transform="rotate({-@frown} 6 -6)" d="M 2.5,-6.5 H 9.5"/>
      </g>
    }
    <path class="line mouth" d={mouth(mood)}/>
  </g>
}
