import ./timings { Count }

pub type Percent = Int where 0 <= it <= 100

pub data Settings {
  // How many timings of a method are enough in one band. Only that many are kept.
  min_timings: Count = 9,
  // How much slower than a rival a method has to be before it loses a band.
  margin_percent: Percent = 5,
  // The table never has more stretches than this.
  max_stretches: Count = 8,
}
