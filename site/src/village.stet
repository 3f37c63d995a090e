// The villages, in the order that the flood reaches them. Each has a grid of fields that spans
// `width` by `height` knots, and some of the grid's corners still have their stones.
pub table Village | title: Str | columns: Int | rows: Int | width: F64 | height: F64
    | stones: Size {
  abu    | "Abu"    | 2 | 1 | 17.0 | 10.0 | 4
  nekhen | "Nekhen" | 3 | 1 | 20.0 | 10.0 | 4
  waset  | "Waset"  | 2 | 2 | 18.0 | 13.4 | 4
  abdju  | "Abdju"  | 3 | 2 | 21.0 | 13.4 | 5
  iunu   | "Iunu"   | 4 | 2 | 22.0 | 13.4 | 5
}

pub fn Village.next(self) -> Village? { Village.all.get(Int(self) + 1) }
