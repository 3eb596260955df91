import random

fn expect_as_printed(numbers: [F64]) {
  var fast = Sheet(), slow = Sheet()
  for row, number in numbers {
    fast.prepare_row(row, numbers.size, at => [numbers[at], -numbers[at]])
    fast.next_floats(2)
    slow.float(number)
    slow.float(-number)
    expect fast.take_bytes().utf8_lossy() == slow.take_bytes().utf8_lossy()
  }
}

fn with_neighbors(numbers: [F64]) -> List<F64> {
  numbers.flat_map(x => [x.nextafter(0.0), x, x.nextafter(F64.infinity())])
}

test "floats at the edges of their ranges are spelled as they print" {
  expect_as_printed([0.0, F64.nan(), F64.infinity(), F64.max_value(), 5e-324])
  expect_as_printed(with_neighbors(List.filled_by(220, n => 1.0.ldexp(n - 140))))
  expect_as_printed(with_neighbors(List.filled_by(70, n => F64.from_decimal(1, n - 45))))
}

test "any float is spelled as it prints" (seed: u64) {
  var rng = random.new(seed)
  expect_as_printed(List.filled_by(300, _ => (1.0 + rng.float()).ldexp(rng.below(200) - 140)))

  // Short decimals end in zeros, and short binary fractions can lie halfway between two decimals.
  expect_as_printed(with_neighbors(List.filled_by(100, _ => {
    F64.from_decimal(rng.below(10.pow(1 + rng.below(17))), rng.below(40) - 35)
  })))

  expect_as_printed(
    List.filled_by(300, _ => F64(rng.below(1 << rng.below(54))).ldexp(-rng.below(60)))
  )
}

test "rows are cells with commas between them" {
  var sheet = Sheet()
  sheet.int(-12)
  sheet.word("")
  sheet.float(-0.0)
  sheet.float(1.5e-7)
  sheet.end_row()
  expect sheet.bytes == "-12,,-0,1.5e-7\n".bytes
}
