// Cash and Karp's step for one coordinate in every lane. It's `Flight.cash_karp`, taken apart so
// that the caller can choose which coordinate to work on when.
import ./row { Lane, Row, lane_count }

// A coordinate, and how fast it changes.
pub data Motion { value: Row = Row {}, rate: Row = Row {} }

Motion is vector

inline fn Motion.scaled(self, by: Row) -> Motion { Motion { value: @value * by, rate: @rate * by } }

pub inline fn Motion.set(edit self, lane: Lane, value: F64, rate: F64) {
  @value.at[lane] = value
  @rate.at[lane] = rate
}

pub const stage_count = 6

pub type Stage = Int where 0 <= it < stage_count

// A motion's derivative at each stage so far.
pub data Stages {
  rates: [Row; stage_count] = [Row {}; stage_count],
  accelerations: [Row; stage_count] = [Row {}; stage_count],
}

inline fn Stages.part(self, stage: Stage, time: Row) -> Motion {
  Motion { value: @rates[stage], rate: @accelerations[stage] }.scaled(time)
}

// Where the motion is at a stage, once all the earlier ones have been set.
pub inline fn Stages.at(self, stage: Stage, start: Motion, size: Row) -> Motion {
  claim every lane in 0..lane_count {
    identical(
      result.value.at[lane],
      value_at(stage, start.value.at[lane], column(@rates, lane), size.at[lane]),
    )
      and identical(
        result.rate.at[lane],
        value_at(stage, start.rate.at[lane], column(@accelerations, lane), size.at[lane]),
      )
  }

  match stage {
    0 => start
    1 => start + @part(0, size * 0.2)
    2 => start + @part(0, size * 0.075) + @part(1, size * 0.225)
    3 => start + @part(0, size * 0.3) - @part(1, size * 0.9) + @part(2, size * 1.2)
    4 => start
      - @part(0, size * (11.0 / 54.0))
      + @part(1, size * 2.5)
      - @part(2, size * (70.0 / 27.0))
      + @part(3, size * (35.0 / 27.0))
    else => start
      + @part(0, size * (1631.0 / 55296.0))
      + @part(1, size * (175.0 / 512.0))
      + @part(2, size * (575.0 / 13824.0))
      + @part(3, size * (44275.0 / 110592.0))
      + @part(4, size * (253.0 / 4096.0))
  }
}

pub inline fn Stages.set(edit self, stage: Stage, rate: Row, acceleration: Row) {
  @rates[stage] = rate
  @accelerations[stage] = acceleration
}

// How much a quantity changes over the whole step, and an estimate of the error in that.
pub data Change { amount: Row, error: Row }

pub inline fn Change.new(rates: [Row; stage_count], size: Row) -> Change {
  claim every lane in 0..lane_count {
    identical(result.amount.at[lane], slope_of(column(rates, lane)) * size.at[lane])
      and identical(result.error.at[lane], slope_error_of(column(rates, lane)) * size.at[lane])
  }

  slope = rates[0] * (37.0 / 378.0)
    + rates[2] * (250.0 / 621.0)
    + rates[3] * (125.0 / 594.0)
    + rates[5] * (512.0 / 1771.0)
  slope_error = rates[0] * (-277.0 / 64512.0)
    + rates[2] * (6925.0 / 370944.0)
    - rates[3] * (6925.0 / 202752.0)
    - rates[4] * (277.0 / 14336.0)
    + rates[5] * (277.0 / 7084.0)
  Change { amount: slope * size, error: slope_error * size }
}

// The rest is for proofs, and is the same step for one number.

pub spec fn column(rows: [Row; stage_count], lane: Lane) -> [F64; stage_count] {
  [a, b, c, d, e, f] = rows
  [a.at[lane], b.at[lane], c.at[lane], d.at[lane], e.at[lane], f.at[lane]]
}

pub spec fn value_at(stage: Stage, start: F64, k: [F64; stage_count], size: F64) -> F64 {
  match stage {
    0 => start
    1 => start + k[0] * (size * 0.2)
    2 => start + k[0] * (size * 0.075) + k[1] * (size * 0.225)
    3 => start + k[0] * (size * 0.3) - k[1] * (size * 0.9) + k[2] * (size * 1.2)
    4 => start
      - k[0] * (size * (11.0 / 54.0))
      + k[1] * (size * 2.5)
      - k[2] * (size * (70.0 / 27.0))
      + k[3] * (size * (35.0 / 27.0))
    else => start
      + k[0] * (size * (1631.0 / 55296.0))
      + k[1] * (size * (175.0 / 512.0))
      + k[2] * (size * (575.0 / 13824.0))
      + k[3] * (size * (44275.0 / 110592.0))
      + k[4] * (size * (253.0 / 4096.0))
  }
}

pub spec fn slope_of(k: [F64; stage_count]) -> F64 {
  k[0] * (37.0 / 378.0) + k[2] * (250.0 / 621.0) + k[3] * (125.0 / 594.0) + k[5] * (512.0 / 1771.0)
}

pub spec fn slope_error_of(k: [F64; stage_count]) -> F64 {
  k[0] * (-277.0 / 64512.0)
    + k[2] * (6925.0 / 370944.0)
    - k[3] * (6925.0 / 202752.0)
    - k[4] * (277.0 / 14336.0)
    + k[5] * (277.0 / 7084.0)
}
