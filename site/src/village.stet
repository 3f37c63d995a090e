import ./flood { FloodNumber }

// The villages, in the order that the flood reaches them. Each has a grid of fields that spans
// `width` by `height` knots, and some of the grid's corners still have their stones. `first_number`
// is the flood of a first visit, and `daylight` is the seconds until sunset.
pub table Village | title: Str | columns: Int | rows: Int | width: F64 | height: F64 | stones: Size
    | first_number: FloodNumber | daylight: Int | pools: Size | hippos: Size {
  abu    | "Abu"    | 2 | 1 | 17.0 | 10.0 | 4 | 3 | 75  | 0 | 0
  nekhen | "Nekhen" | 3 | 1 | 20.0 | 10.0 | 4 | 5 | 120 | 2 | 0
  waset  | "Waset"  | 2 | 2 | 18.0 | 13.4 | 4 | 8 | 150 | 2 | 1
  abdju  | "Abdju"  | 3 | 2 | 21.0 | 13.4 | 5 | 5 | 200 | 4 | 1
  iunu   | "Iunu"   | 4 | 2 | 22.0 | 13.4 | 5 | 3 | 270 | 4 | 2
}

pub fn Village.next(self) -> Village? { Village.all.get(Int(self) + 1) }
