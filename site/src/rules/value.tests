expect read_number("-2.5e3") == -2500.0
expect read_number("1.5D+03") == 1500.0
expect read_number(".5") == 0.5 and read_number("+5.") == 5.0
expect read_number("-Inf") == -F64.infinity()
expect read_number("NaN")?.is_nan() == true and read_number("-nan")?.is_nan() == true
expect read_number("1e-400") == 0.0
expect read_number("1e400") is none
expect read_number("five") is none and read_number("") is none

expect Value.of(-0.0).is_zero()
expect not Value.number(0.0, 1.0).is_zero()
expect not Value.of(F64.nan()).is_zero() and not Value.present.is_zero()
expect not Value.number(1.0, F64.infinity()).is_finite()

expect Value.number(1.0, 2.0).plus(:number(3.0, -5.0)).written() == "4-3i"
expect Value.number(1.0, 2.0).negated().written() == "-1-2i"
expect Value.number(1.0, -2.0).conjugate().written() == "1+2i"
expect Value.present.plus(:present).written() == "nonzero"
expect Value.of(1e-300).written() == "1e-300"

expect Value.of(F64.nan()).agrees_with(Value.of(F64.nan()))
expect not Value.of(0.1 + 0.2).agrees_with(Value.of(0.3))

test "a number reads back as it was written" (number: F64) {
  expect read_number(write_number(number)) is some(back) and is_same(back, number)
}
