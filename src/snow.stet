// What a layer is made of, in the terms of the International Classification for Seasonal Snow on
// the Ground.

pub table Grain | code: Str | title: Str {
  precipitation | "PP"      | "new snow"
  machine_made  | "MM"      | "machine-made"
  decomposing   | "DF"      | "decomposing"
  rounded       | "RG"      | "rounded"
  faceted       | "FC"      | "faceted"
  depth_hoar    | "DH"      | "depth hoar"
  surface_hoar  | "SH"      | "surface hoar"
  melt_forms    | "MF"      | "melt forms"
  ice           | "IF"      | "ice"
}

// The hand test: the largest thing that can be pushed into the layer. The softest comes first.
pub table Hardness | code: Str | title: Str {
  fist             | "F"       | "fist"
  four_fingers     | "4F"      | "four fingers"
  one_finger       | "1F"      | "one finger"
  pencil           | "P"       | "pencil"
  knife            | "K"       | "knife"
  ice              | "I"       | "ice"
}

// A property that's none hasn't been recorded yet.
pub data Snow { grain: Grain? = none, hardness: Hardness? = none }

pub fn Snow.is_blank(self) -> Bool { @grain is none and @hardness is none }
