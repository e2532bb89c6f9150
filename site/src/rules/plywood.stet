// Kinds of plywood, and what a piece weighs.
import json { Json }
import ./length { Units, millimeter }

pub table Thickness | label: Str       | micrometers: Int {
  three_eighths     | "3/8 in (9 mm)"  | 9_525
  half              | "1/2 in (12 mm)" | 12_700
  five_eighths      | "5/8 in (16 mm)" | 15_875
  three_quarters    | "3/4 in (19 mm)" | 19_050
}

pub Thickness is Json

// The densities are typical ones for dry plywood, in kilograms to a cubic meter.
pub table Wood | label: Str        | density: Int {
  pine         | "Exterior pine"   | 580
  treated      | "Treated pine"    | 640
  marine       | "Marine hardwood" | 700
}

pub Wood is Json

// Above 50 lb, a panel is too much for one person on a ladder.
pub const most_grams_for_one = 22_680

pub fn grams(square_marks: Int, units: Units, thickness: Thickness, wood: Wood) -> Int {
  tenth_microns = units.mark / 100
  square_millimeters = square_marks * tenth_microns * tenth_microns / (millimeter / 100).pow(2)
  square_millimeters * thickness.micrometers * wood.density / 1_000_000_000
}

// It's rounded up, so that nothing is heavier than it was said to be.
pub fn weight_text(weight_in_grams: Int, units: Units) -> Text {
  match units {
    :inches => "{(weight_in_grams * 10).ceil_div(4536).with_commas()} lb"
    :metric => "{weight_in_grams.ceil_div(1000).with_commas()} kg"
  }
}

test "a full 5/8 in sheet of pine weighs about 60 lb" {
  // 1.2192 m × 2.4384 m × 15.875 mm × 580 kg/m³ is 27.373 kg.
  weight = grams(48 * 16 * 96 * 16, :inches, :five_eighths, :pine)
  expect weight / 10 == 2737
  expect weight_text(weight, :inches) == "61 lb" and weight_text(weight, :metric) == "28 kg"
}

expect grams(1000 * 1000, :metric, :half, :marine) == 8890
expect weight_text(most_grams_for_one, :inches) == "50 lb"
expect weight_text(most_grams_for_one + 1, :inches) == "51 lb"
