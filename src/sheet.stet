// Some rows of a CSV file. Every cell in a report is a number or one word, so none needs quotes.
import ./decimals { Decimals, capacity, spelling_room }

// Each cell is followed by a comma, until `end_row` replaces the last one.
pub type Sheet {
  pub readonly bytes: List<u8> = [],
  prepared: Decimals = Decimals(),
  next_slot: Int = 0,
}

// The rows are added to the end of `bytes`.
pub fn Sheet.new(take bytes: List<u8> = []) -> Sheet { Sheet { bytes } }

// Returns the rows so far, and starts again.
pub fn Sheet.take_bytes(edit self) -> List<u8> { replace(edit @bytes, []) }

pub inline fn Sheet.word(edit self, word: Str) {
  @bytes.extend(word)
  @bytes.push(',')
}

pub inline fn Sheet.int(edit self, number: Int) {
  if 0 <= number <= 9 { @bytes.push('0' + u8(number)) } else { @bytes.extend_number(number, 10) }
  @bytes.push(',')
}

pub fn Sheet.float(edit self, number: F64) {
  if number != 0.0 {
    @word("{number}")
  } else {
    @word(if 1.0 / number < 0.0 { "-0" } else { "0" })
  }
}

pub fn Sheet.end_row(edit self) { @bytes[@bytes.size - 1] = '\n' }

// Adds `count` rows, about twice as fast as by calling `float`. `floats` gives each row's floats
// ahead of time, and `write_row` then places them, in that order, by calling `next_floats`.
pub simd fn Sheet.add_rows<n>(
  edit self,
  count: Size,
  floats: fn(Int) -> [F64; n],
  write_row: fn(edit Sheet, Int),
) {
  for first in 0..count by capacity / n {
    end = min(first + capacity / n, count)
    for row in first..end {
      for column, float in floats(row) { @prepared.set((row - first) * n + column, float) }
    }

    @prepared.find()
    @next_slot = 0
    for row in first..end { write_row(edit self, row) }
  }
}

pub inline fn Sheet.next_floats(edit self, count: Size) {
  var size = @bytes.size
  @bytes.grow_by(count * spelling_room, 0)
  for slot in @next_slot..@next_slot + count {
    if @prepared.spell(slot, edit @bytes[size..][..spelling_room]) is some(length) {
      @bytes[size + length] = ','
      size += length + 1
    } else {
      @bytes.truncate(size)
      @float(@prepared.get(slot))
      size = @bytes.size
      @bytes.grow_by(count * spelling_room, 0)
    }
  }

  @bytes.truncate(size)
  @next_slot += count
}
