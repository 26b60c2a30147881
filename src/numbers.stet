// Writes numbers for the report's columns.
import printf

// Past these, a number is easier to read with an exponent.
const most_places = 10
const largest_plain = 1e15

fn exponent_of(value: F64) -> Int {
  value.abs().log10().floor().to_int() else panic("the value is finite, and isn't zero")
}

// The decimal places at which `reference` shows this many digits. It's negative for a large one.
pub fn places_for(reference: F64, digits: Int) -> Int {
  if reference == 0.0 { digits - 1 } else { digits - 1 - exponent_of(reference) }
}

// A half is rounded away from zero, even if rounding errors left it a hair short. Otherwise, two
// means that are both 12.125 could print differently.
pub fn rounded(value: F64, places: Int) -> Text {
  shown_places = if value.abs() < largest_plain { max(places, 0) } else { places }
  unit = F64(10).powi(-shown_places)
  nudged = value + (1e-6 * unit).copysign(value)
  is_zero = nudged.abs() < unit / 2.0
  if places <= most_places and value.abs() < largest_plain {
    return (if is_zero { 0.0 } else { nudged }).to_fixed(shown_places)
  }

  if is_zero { return "0" }
  printf.format_double(nudged, 'e', (exponent_of(nudged) + places).clamp(0, 16))
}

pub fn probability(p: F64) -> Text {
  if p < 0.0001 { "<0.0001" } else { p.to_fixed(4) }
}

expect places_for(675.21, 4) == 1 and places_for(0.00123, 3) == 5 and places_for(98765.0, 3) == -2
expect rounded(12.125, 2) == "12.13" and rounded(12.12499999999999, 2) == "12.13"
expect rounded(-12.125, 2) == "-12.13" and rounded(12.1249, 2) == "12.12"
expect rounded(-0.0004, 2) == "0.00" and rounded(98765.4, -2) == "98765"
expect rounded(1.23456e-20, 23) == "1.235e-20" and rounded(1e-35, 23) == "0"
expect rounded(-1.23456e40, -37) == "-1.235e+40"
expect probability(0.00009) == "<0.0001" and probability(0.01861) == "0.0186"
