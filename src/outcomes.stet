// A list of outcomes, at four bits each.
import ./fate { Outcome }

pub type Outcomes {
  bits: List<u8> = [],
  size: Size = 0,
  pub readonly items: ProofOnly<List<Outcome>> = proof_only([]),
}
  claim @size == @items.size and @bits.size == (@size + 1) / 2
  claim every index in 0..@bits.size * 2 {
    code_in(@bits[index / 2], index % 2) == if index < @items.size { Int(@items[index]) } else { 0 }
  }

spec fn code_in(byte: u8, place: Int) -> Int {
  require 0 <= place < 2

  (byte >> (place * 4)) & 15
}

pub fn Outcomes.with_room_for(count: Int) -> Outcomes {
  claim result.items.is_empty()

  var outcomes = Outcomes {}
  outcomes.bits.reserve(count.ceil_div(2))
  outcomes
}

pub fn Outcomes.push(edit self, outcome: Outcome) {
  claim @items == old @items + [outcome]

  if @size % 2 == 0 { @bits.push(0) }
  @bits[@size / 2] |= u8(Int(outcome)) << (@size % 2 * 4)
  @size += 1
  @items = proof_only(@items + [outcome])
}

pub inline fn Outcomes.at(self, index: Size) -> Outcome {
  claim if index < @size { result == @items[index] }

  Outcome.all[(@bits[index / 2] >> (index % 2 * 4)) & 15]
}
