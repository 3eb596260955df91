// A number for each SIMD lane. In a `simd fn`, each operation on a row is one vector instruction.

// This fills one AVX-512 vector, or two of AVX2.
pub const lane_count = 8

pub type Lane = Int where 0 <= it < lane_count

pub data Row { at: [F64; lane_count] = [0.0; lane_count] }

pub Row is vector

pub inline fn Row.of(value: fn(Lane) -> F64) -> Row {
  claim every lane in 0..lane_count { identical(result.at[lane], value(lane)) }

  var row = Row {}
  for lane in 0..lane_count { row.at[lane] = value(lane) }
  row
}

pub inline fn Row.all(value: F64) -> Row { Row.of(_ => value) }

pub inline fn Row.times(self, other: Row) -> Row { Row.of(lane => @at[lane] * other.at[lane]) }
pub inline fn Row.over(self, other: Row) -> Row { Row.of(lane => @at[lane] / other.at[lane]) }
pub inline fn Row.squared(self) -> Row { self * self }
pub inline fn Row.sqrt(self) -> Row { Row.of(lane => @at[lane].sqrt()) }
pub inline fn Row.abs(self) -> Row { Row.of(lane => @at[lane].abs()) }
pub inline fn Row.floor(self) -> Row { Row.of(lane => @at[lane].floor()) }

pub inline fn sum_of_squares(x: Row, y: Row, z: Row) -> Row {
  claim every lane in 0..lane_count {
    (a, b, c) = (x.at[lane], y.at[lane], z.at[lane])
    identical(result.at[lane], a * a + b * b + c * c)
  }

  x.squared() + y.squared() + z.squared()
}

pub inline fn Row.mul_add(self, by: Row, plus: Row) -> Row {
  Row.of(lane => @at[lane].mul_add(by.at[lane], plus.at[lane]))
}

// If either isn't a number, these give `other`. That takes one instruction, and `max` takes three.
pub inline fn Row.larger(self, other: Row) -> Row {
  Row.of(lane => if @at[lane] > other.at[lane] { @at[lane] } else { other.at[lane] })
}

pub inline fn Row.smaller(self, other: Row) -> Row {
  Row.of(lane => if @at[lane] < other.at[lane] { @at[lane] } else { other.at[lane] })
}

pub inline fn Row.if_positive(self, then: Row, otherwise: Row) -> Row {
  Row.of(lane => if @at[lane] > 0.0 { then.at[lane] } else { otherwise.at[lane] })
}

// A set of lanes, with a bit for each.
pub type LaneSet = u64

pub const all_lanes: LaneSet = (1 << lane_count) - 1

pub inline fn only(lane: Lane) -> LaneSet { u64(1) << lane }
