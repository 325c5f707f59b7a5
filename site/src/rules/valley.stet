// The Wend Valley line, and the places that its letters come from.

pub type Landmark = mill | pond | church | oak | bandstand | lighthouse

// The stations are in the order that the train passes them. Each village has a landmark at each
// end.
pub table Station | label: Str      | west_end: Landmark | east_end: Landmark {
  sallow          | "Nether Sallow" | :mill              | :pond
  ambry           | "Cold Ambry"    | :church            | :oak
  wendmouth       | "Wendmouth"     | :bandstand         | :lighthouse
}

// A village has six plots, counted from the west.
pub type Plot = Int where 0 <= it <= 5

// The two plots at each end stand on either side of a landmark, and the middle two are near
// neither.
pub fn Station.landmark_by(self, plot: Plot) -> Landmark? {
  match plot {
    0 | 1 => @west_end
    4 | 5 => @east_end
    else => none
  }
}

pub table Postmark | label: Str {
  bath             | "Bath"
  cardiff          | "Cardiff"
  dublin           | "Dublin"
  leeds            | "Leeds"
  london           | "London"
  oxford           | "Oxford"
  portsmouth       | "Portsmouth"
  reading          | "Reading"
  sallow           | "Nether Sallow"
  york             | "York"
  wendmouth        | "Wendmouth"
  bristol          | "Bristol"
  hull             | "Hull"
  worcester        | "Worcester"
}
