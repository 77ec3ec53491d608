expect parse("12") == whole(12)
expect parse(".5") == parse("0.50")
expect literal("0.1").add(literal("0.2")) == literal("0.3")
expect literal("1.5").mul(literal("0.2")) == literal("0.3")
expect whole(3).mul_div(one, whole(3)) == one
expect whole(2).div(whole(3)).to_fixed(4) == "0.6667"
expect literal("9.96").to_fixed(1) == "10.0"
expect zero.sub(literal("1234.5")).to_fixed(2) == "-1234.50"
expect zero.sub(literal("0.004")).to_fixed(2) == "0.00"
expect "{literal("2.50")} {whole(300)} {zero}" == "2.5 300 0"
expect literal("2.5").round() == 3
expect literal("2.499").round() == 2
expect literal("2.0").to_whole() == 2
expect literal("2.000000000001").to_whole() is none

test "only digits and one point make a number" {
  expect parse(each("", ".", "-1", "+1", "1e3", "1,000", "1.2.3", " 1", "nan")) is none
}

test "whole numbers act as Ints do" (a: i32, b: i32) {
  x = whole(a)
  y = whole(b)
  expect x.add(y).round() == Int(a) + b
  expect x.sub(y).round() == Int(a) - b
  expect x.mul(y).round() == Int(a) * b
  expect x.is_below(y) == (a < b)
  expect x.at_least(y).round() == max(a, b)
  expect x.at_most(y).round() == min(a, b)
  if b != 0 { expect x.mul(y).div(y) == x and x.mul(y).div_int(b) == x }
}

// The digits come from Python's decimal module.
test "exponentials and logarithms are right to 70 places" {
  expect one.exp_minus().to_fixed(70)
    == "0.3678794411714423215955237701614608674458111310317678345078368016974615"
  expect literal("37.25").exp_minus().to_fixed(70)
    == "0.0000000000000000664554417291507053963328010618578935755816814255495278"
  expect two.ln().to_fixed(70)
    == "0.6931471805599453094172321214581765680755001343602552541206800094933936"
  expect literal("12345.678").ln().to_fixed(70)
    == "9.4210613212918319765267839910714460489418336300805245840399264439152165"
}

expect zero.exp_minus() == one
expect whole(1_000_000).exp_minus() == zero
expect one.ln() == zero

test "an exponential undoes a logarithm" (number: u32) {
  x = one.add(whole(number).div_int(7))
  expect x.ln().exp_minus().sub(one.div(x)).to_fixed(94) == zero.to_fixed(94)
}

// arctan(1 / n) = 1 / n - 1 / (3 n^3) + 1 / (5 n^5) - ...
fn arctan_of_inverse(n: Int) -> Real {
  var sum = zero, power = one.div_int(n), exponent = 1
  while not power.is_zero() {
    sum = sum.add(power.div_int(exponent))
    power = power.div_int(-n * n)
    exponent += 2
  }

  sum
}

test "pi agrees with Machin's formula" {
  quarter = arctan_of_inverse(5).mul(whole(4)).sub(arctan_of_inverse(239))
  expect quarter.mul(whole(4)).sub(pi).to_fixed(96) == zero.to_fixed(96)
}

expect parse("0.{"1".repeat(101)}") is none
