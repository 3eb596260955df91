// Finds the shortest decimals of many floats at once, in vector code, and spells them as "{x}"
// does.
//
// A float is scaled by the power of ten that leaves from 1 to 10 between it and the next float. Its
// digits are then the nearest multiple of ten if that reads back as the same float, and otherwise
// the nearest whole number. Any float for which that's a close call is left for the caller to
// format.
import ./row { Row, lane_count }

// The binary exponents that are covered, for floats from about 3e-39 to 1e15.
const min_exponent = -128
const max_exponent = 49

// A scaled float is known to within 1e-8, so a difference of this much settles a comparison.
const margin = 1e-6

// The power of ten is `high + low`, to about 30 digits. `reach` is half of the scaled gap between
// floats, and `places` is the power's exponent.
data Scale { high: F64, low: F64, reach: F64, places: u8 }

fn Scale.new(exponent: Int) -> Scale {
  var high = 1.0, low = 0.0, places: u8 = 0
  while high.ldexp(exponent - 52) < 1.0 {
    low = low * 10.0 + high.mul_add(10.0, -(high * 10.0))
    high *= 10.0
    places += 1
  }

  Scale { high, low, reach: high.ldexp(exponent - 53), places }
}

const scales = List.filled_by(max_exponent - min_exponent + 1, index => Scale(min_exponent + index))

// This leaves no digits, and so the float is left for the caller.
const uncovered = Scale { high: 0.0, low: 0.0, reach: 0.0, places: 0 }

const group_count = 26
pub const capacity = group_count * lane_count

// The most that `spell` may overwrite.
pub const spelling_room = 32

type Slot = Int where 0 <= it < capacity

// A float for each lane, on its way to becoming 17 digits.
data Group {
  floats: Row = Row {},

  // Its Scale.
  high: Row = Row {},
  low: Row = Row {},
  reach: Row = Row {},

  // Its digits, as `upper * 1e8 + lower`, and how many of them come before the decimal point.
  upper: Row = Row {},
  lower: Row = Row {},
  point: [Int; lane_count] = [0; lane_count],

  // The first digit, which is outside 1 to 9 if they weren't found, and four rows of four more.
  lead: [u32; lane_count] = [0; lane_count],
  fours: [u32; 4 * lane_count] = [0; 4 * lane_count],
}

pub type Decimals { groups: [Group; group_count] = [Group {}; group_count] }

pub fn Decimals.new() -> Decimals { Decimals {} }

pub inline fn Decimals.set(edit self, slot: Slot, float: F64) {
  exponent = Int((float.bits() >> 52) & 0x7ff) - 1023
  scale = scales.get(exponent - min_exponent) else uncovered
  edit group = @groups[slot / lane_count]
  lane = slot % lane_count
  group.floats.at[lane] = float
  group.high.at[lane] = scale.high
  group.low.at[lane] = scale.low
  group.reach.at[lane] = scale.reach
  group.point[lane] = 17 - Int(scale.places)
}

pub fn Decimals.get(self, slot: Slot) -> F64 {
  @groups[slot / lane_count].floats.at[slot % lane_count]
}

// Finds the digits of the floats that have been set since the last call, and spoils the rest. As
// one loop, this would be too long a chain for the processor to overlap its passes.
pub fn Decimals.find(edit self) {
  round_groups(edit @groups)
  split_groups(edit @groups)
  spread_groups(edit @groups)
}

simd fn round_groups(edit groups: [Group]) {
  for edit group in groups {
    value = group.floats.abs()
    rough = value * group.high
    remainder = value.mul_add(group.high, -rough) + value * group.low
    upper = (rough * 1e-8).floor()
    lower = upper.mul_add(Row.all(-1e8), rough) + remainder
    (tens, units) = ((lower * 0.1 + 0.5).floor() * 10.0, (lower + 0.5).floor())

    // A choice is sure if its slack is positive. Below a power of two, floats are twice as close
    // together, and `evenness` is then 0.
    evenness = Row.of(lane => if (value.at[lane].bits() <<% 12) == 0 { 0.0 } else { 1.0 })
    miss = (lower - tens).abs()
    tens_slack = evenness.if_positive(group.reach, group.reach * 0.5) - miss - margin
    units_slack = evenness.smaller(miss - group.reach).smaller(0.5 - (lower - units).abs()) - margin

    // A number of 16 digits gets a zero after it.
    padding = (1e8 - upper).if_positive(Row.all(10.0), Row.all(1.0))
    group.upper = tens_slack.larger(units_slack).if_positive(upper * padding, Row {})
    group.lower = tens_slack.if_positive(tens, units_slack.if_positive(units, Row {})) * padding
    for lane in 0..lane_count { group.point[lane] -= Int(upper.at[lane] < 1e8) }
  }
}

simd fn split_groups(edit groups: [Group]) {
  for edit group in groups {
    (carry, tail) = split(group.lower, 1e8)
    (lead, middle) = split(group.upper + carry, 1e8)
    ((first, second), (third, fourth)) = (split(middle, 1e4), split(tail, 1e4))
    for lane in 0..lane_count {
      group.lead[lane] = whole(lead.at[lane])
      group.fours[lane] = whole(first.at[lane])
      group.fours[lane + lane_count] = whole(second.at[lane])
      group.fours[lane + 2 * lane_count] = whole(third.at[lane])
      group.fours[lane + 3 * lane_count] = whole(fourth.at[lane])
    }
  }
}

simd fn spread_groups(edit groups: [Group]) {
  for edit group in groups {
    for index in 0..4 * lane_count { group.fours[index] = digit_bytes(group.fours[index]) }
  }
}

// Divides whole numbers, and returns the quotients and the remainders.
inline fn split(numbers: Row, by: F64) -> (Row, Row) {
  quotients = numbers.mul_add(Row.all(1.0 / by), Row.all(0.5 / by)).floor()
  (quotients, quotients.mul_add(Row.all(-by), numbers))
}

// A small whole number lands in the low bits of a float when 2^52 is added to it.
inline fn whole(number: F64) -> u32 { u32.wrap((number + F64(1 << 52)).bits()) }

// Spreads four digits over four bytes, with the first in the lowest. The first product and shift
// divide by 100, and the second divide both halves by 10.
inline fn digit_bytes(number: u32) -> u32 {
  hundreds = ((number & 0x3fff) * 5243) >> 19
  twos = (hundreds | (((number & 0x3fff) - hundreds * 100) << 16)) & 0x7f_007f
  tens = ((twos * 103) >> 10) & 0xf_000f
  tens | ((twos - tens * 10) << 8)
}

inline fn Group.eight_digits(self, first_row: Int, lane: Int) -> u64 {
  index = first_row * lane_count + lane
  u64(@fours[index]) | (u64(@fours[index + lane_count]) << 32)
}

const ascii_zeros: u64 = 0x3030_3030_3030_3030

// Writes a float at the start of `out`, and returns its size, or none if its digits weren't found.
pub inline fn Decimals.spell(self, slot: Slot, edit out: [u8]) -> Int? {
  require out.size >= spelling_room

  group = @groups[slot / lane_count]
  lane = slot % lane_count
  (lead, middle, tail, point) =
    (group.lead[lane], group.eight_digits(0, lane), group.eight_digits(2, lane), group.point[lane])
  if not 1 <= lead <= 9 { return none }

  zeros = tail.leading_zeros() / 8 + if tail == 0 { middle.leading_zeros() / 8 } else { 0 }
  digits = Digits {
    lead: '0' + u8(lead),
    middle: middle | ascii_zeros,
    tail: tail | ascii_zeros,
    count: 17 - zeros,
  }

  out[0] = '-'
  at = Int(group.floats.at[lane] < 0.0)
  if point > 0 { return digits.write_with_point(edit out, at, point) }

  if point > -6 {
    out.store_le64(at, ascii_zeros)
    out[at + 1] = '.'
    return digits.write(edit out, at + 2 - point)
  }

  end = digits.write_with_point(edit out, at, 1)
  exponent = u8(1 - point)
  last = end + if exponent < 10 { 2 } else { 3 }
  out[end] = 'e'
  out[end + 1] = '-'
  out[end + 2] = '0' + exponent / 10
  out[last] = '0' + exponent % 10
  last + 1
}

// One float's digits in ASCII, and how many there are before the zeros at the end.
data Digits { lead: u8, middle: u64, tail: u64, count: Int }

// This and the next return where the number ends.
inline fn Digits.write(self, edit out: [u8], at: Int) -> Int {
  out[at] = @lead
  out.store_le64(at + 1, @middle)
  out.store_le64(at + 9, @tail)
  at + @count
}

inline fn Digits.write_with_point(self, edit out: [u8], at: Int, point: Int) -> Int {
  end = @write(edit out, at)
  if @count <= point { return at + point }

  out[at + point] = '.'
  if point <= 8 {
    out.store_le64(at + point + 1, @middle >> (8 * (point - 1)))
    out.store_le64(at + 10, @tail)
  } else {
    out.store_le64(at + point + 1, @tail >> (8 * (point - 9)))
  }

  end + 1
}
