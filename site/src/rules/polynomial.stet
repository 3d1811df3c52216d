// Polynomials in t, whose powers may be negative.

// The coefficients go up from the lowest power.
pub data Polynomial { lowest: Int, coefficients: List<Int> }

spec fn Polynomial.coefficient(self, power: Int) -> Int {
  if 0 <= power - @lowest < @coefficients.size { @coefficients[power - @lowest] } else { 0 }
}

// A knot's mirror image has its polynomial with the sign of each power changed.
pub fn Polynomial.mirrored(self) -> Polynomial {
  claim every power: Int { result.coefficient(power) == @coefficient(-power) }

  Polynomial { lowest: 1 - @lowest - @coefficients.size, coefficients: @coefficients.reversed() }
}

// Adds `other`, multiplied by `times` and by t to the power of `shift`.
pub fn Polynomial.add(edit self, other: Polynomial, times: Int, shift: Int) {
  from = other.lowest + shift
  if @coefficients.is_empty() { @lowest = from }
  if from < @lowest {
    @coefficients = List.filled(@lowest - from, 0) + @coefficients
    @lowest = from
  }

  start = from - @lowest
  @coefficients.grow_by(max(start + other.coefficients.size - @coefficients.size, 0), 0)
  for i, coefficient in other.coefficients { @coefficients[start + i] += times * coefficient }
}

// Writes the terms from the lowest power up.
pub fn Polynomial.text(self) -> Text {
  var written = ""
  for i, coefficient in @coefficients {
    if coefficient == 0 { continue }
    if written.is_empty() {
      if coefficient < 0 { written.add("−") }
    } else {
      written.add(if coefficient < 0 { " − " } else { " + " })
    }

    written.add(term(coefficient.abs(), @lowest + i))
  }

  written
}

fn term(size: Int, power: Int) -> Text {
  if power == 0 { return "{size}" }
  multiple = if size == 1 { "t" } else { "{size}t" }
  if power == 1 { multiple } else { multiple + raised(power) }
}

const raised_digits: List<Text> = ["⁰", "¹", "²", "³", "⁴", "⁵", "⁶", "⁷", "⁸", "⁹"]

fn raised(power: Int) -> Text {
  var written = ""
  for byte in "{power}".bytes {
    written.add(if byte == '-' { "⁻" } else { raised_digits[byte - '0'] })
  }

  written
}

test "a polynomial is written from its lowest power up, without the terms that are zero" {
  (lowest, coefficients, expected) = each(
    (0, [1][..], "1"),
    (-4, [-1, 1, 0, 1][..], "−t⁻⁴ + t⁻³ + t⁻¹"),
    (-1, [-12, -1, 2, -1][..], "−12t⁻¹ − 1 + 2t − t²"),
    (9, [1, 30][..], "t⁹ + 30t¹⁰"),
  )
  expect Polynomial { lowest, coefficients }.text() == expected
}
