// The sizes that a subject can have, each with a familiar thing that's about that wide.
import ./satellites { Positive }

pub table Subject | meters: Positive | example: Str {
  cow             | 1                | "a cow"
  car             | 2                | "a car"
  track           | 3                | "a farm track"
  house           | 5                | "a house"
  road            | 10               | "a paved road"
  water_hole      | 15               | "a water hole"
  plot            | 30               | "a family's farm plot"
  clearing        | 60               | "a forest clearing"
  flooded_field   | 200              | "a flooded field"
  pasture         | 1000             | "a patch of grazing land"
}

// The smallest example that's at least this wide, or else the largest.
pub fn Subject.of_size(meters: Int) -> Subject {
  Subject.all.first_where(subject => subject.meters >= meters) else :pasture
}

expect Subject.all.all(subject => Subject.of_size(subject.meters) == subject)
