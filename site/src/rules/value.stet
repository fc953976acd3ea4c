// The value of an entry. Numbers are 64-bit floats, since that's what a solver would see.

// A pattern file says only that an entry is `present`.
pub type Value = present | number(real: F64, imaginary: F64)

pub fn Value.of(real: F64) -> Value { :number(real, 0.0) }

pub fn Value.is_zero(self) -> Bool {
  self is :number(real, imaginary) and real == 0.0 and imaginary == 0.0
}

pub fn Value.is_finite(self) -> Bool {
  :number(real, imaginary) = self else return true
  real.is_finite() and imaginary.is_finite()
}

pub fn Value.plus(self, other: Value) -> Value {
  (:number(a, b), :number(c, d)) = (self, other) else return :present
  :number(a + c, b + d)
}

pub fn Value.negated(self) -> Value {
  :number(real, imaginary) = self else return :present
  :number(-real, -imaginary)
}

pub fn Value.conjugate(self) -> Value {
  :number(real, imaginary) = self else return :present
  :number(real, -imaginary)
}

// Two NaNs agree here, so that one bad number isn't also reported as a lack of symmetry.
pub fn Value.agrees_with(self, other: Value) -> Bool {
  // Only a value that has a NaN in it differs from itself.
  claim if self == self or other == other { result == (self == other) }

  (:number(a, b), :number(c, d)) = (self, other) else return self == other
  is_same(a, c) and is_same(b, d)
}

fn is_same(a: F64, b: F64) -> Bool { a == b or (a.is_nan() and b.is_nan()) }

pub fn Value.written(self) -> Text {
  :number(real, imaginary) = self else return "nonzero"
  if imaginary == 0.0 { return write_number(real) }
  sign = if imaginary < 0.0 { "-" } else { "+" }
  "{write_number(real)}{sign}{write_number(imaginary.abs())}i"
}

// The shortest text that reads back as the same number.
pub fn write_number(number: F64) -> Text {
  text = "{number}"
  text.strip_suffix(".0") else text
}

// Also reads "nan", "inf" and Fortran's "1.5D+03", which all turn up in bug reports.
pub fn read_number(word: Str) -> F64? {
  if word.to_float() is some(number) { return number }
  if word.to_inf_or_nan() is some(number) { return number }
  word.lower_ascii().replace("d", "e").to_float()
}
