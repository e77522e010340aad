// Heights are worked out in whole micrometres, and whatever is typed is kept as a whole number too.

pub const microns_per_mm = 1000

// Rounds micrometres to the nearest millimetre.
pub fn to_mm(microns: Int) -> Int { (microns + microns_per_mm / 2).floor_div(microns_per_mm) }

// Reads a typed number in the plan's own units, of which `per_one` make one of those that are
// typed. It's none unless it comes to a whole number of them.
pub fn whole_number(typed: Str, per_one: F64) -> Int? {
  scaled = (try typed.to_float()) * per_one
  whole = try scaled.round().to_int(-1_000_000, 1_000_000)
  if scaled.is_near(F64(whole), 0.000001) { whole } else { none }
}

expect [-501, -500, 499, 500].map(to_mm) == [-1, 0, 0, 1]
expect whole_number("2.3", 10.0) == 23 and whole_number("-40", 1.0) == -40
expect ["", "2.35", "nan", "1e99"].all(it => whole_number(it, 10.0) is none)
