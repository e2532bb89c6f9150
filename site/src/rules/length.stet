// Lengths as they're entered, and as they're measured out with a tape.
//
// What was entered is kept exactly, so that switching units loses nothing. A plan is worked out in
// whole marks of the tape, so that every figure that it shows is exact and can be measured.
import json { Json }

// A length in nanometers, in which both millimeters and fractions of an inch are whole numbers.
pub type Length = Int where 0 <= it <= 1_000_000_000_000

pub const millimeter = 1_000_000
pub const centimeter = 10 * millimeter
pub const meter = 1000 * millimeter
pub const inch = 25_400_000
pub const foot = 12 * inch

// `mark` is the smallest step on the tape, and `whole` is what a bare number means.
pub table Units | label: Str | symbol: Str | mark: Int  | whole: Int {
  inches        | "Inches"   | "in"        | inch / 16  | inch
  metric        | "Metric"   | "cm"        | millimeter | centimeter
}

pub Units is Json

// The longest Length, on the finer tape. Nothing that can be entered comes near it.
pub const most_marks = 1_000_000

// A number of marks, for something that can't be empty.
pub type Span = Int where 1 <= it <= most_marks

// A number of marks from the left or the top of a panel or a sheet.
pub type Position = Int where 0 <= it <= most_marks

pub type Rounding = up | down

pub fn Units.marks(self, length: Length, rounding: Rounding) -> Int {
  claim if rounding == :up { length <= result * @mark < length + @mark }
  claim if rounding == :down { length - @mark < result * @mark <= length }

  match rounding {
    :up => length.ceil_div(@mark)
    :down => length / @mark
  }
}

// Writes a number of marks as it's read off a tape, such as "36 1/2" or "91.5".
pub fn Units.figure(self, marks: Int) -> Text {
  match self {
    :inches => inches_and_fraction(marks)
    :metric => if marks % 10 == 0 { "{marks / 10}" } else { "{marks / 10}.{marks % 10}" }
  }
}

pub fn Units.measure(self, marks: Int) -> Text { "{@figure(marks)} {@symbol}" }

pub fn Units.dimensions(self, width: Int, height: Int) -> Text {
  "{@figure(width)} × {@measure(height)}"
}

fn inches_and_fraction(sixteenths: Int) -> Text {
  whole = sixteenths / 16
  var top = sixteenths % 16, bottom = 16
  if top == 0 { return "{whole}" }

  while top % 2 == 0 {
    top /= 2
    bottom /= 2
  }

  if whole == 0 { "{top}/{bottom}" } else { "{whole} {top}/{bottom}" }
}
