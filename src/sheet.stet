// Some rows of a CSV file. Every cell in a report is a number or one word, so none needs quotes.
import ./decimals { Decimals, capacity, spelling_room }

// Each cell is followed by a comma, until `end_row` replaces the last one.
pub type Sheet {
  pub readonly bytes: List<u8> = [],
  prepared: Decimals = Decimals(),
  next_slot: Int = 0,
}

// The rows are added to the end of `bytes`.
pub fn Sheet.new(take bytes: List<u8> = []) -> Sheet { Sheet { bytes } }

// Returns the rows so far, and starts again.
pub fn Sheet.take_bytes(edit self) -> List<u8> { replace(edit @bytes, []) }

pub inline fn Sheet.word(edit self, word: Str) {
  claim @bytes == old @bytes + word.bytes + [',']

  @bytes.extend(word)
  @bytes.push(',')
}

pub inline fn Sheet.int(edit self, number: Int) {
  claim @bytes == old @bytes + signed_decimal(number) + [',']

  if 0 <= number <= 9 { @bytes.push('0' + u8(number)) } else { @bytes.extend_number(number, 10) }
  @bytes.push(',')
}

pub fn Sheet.float(edit self, number: F64) {
  claim (old @bytes).is_prefix_of(@bytes)

  if number != 0.0 {
    @word("{number}")
  } else {
    @word(if 1.0 / number < 0.0 { "-0" } else { "0" })
  }
}

pub fn Sheet.end_row(edit self) { @bytes[@bytes.size - 1] = '\n' }

// Call this before each of `count` rows, and `next_floats` then places what `floats` gives for that
// row, in order. It works on several rows at a time, which is about twice as fast as `float`.
pub simd fn Sheet.prepare_row<n>(edit self, row: Int, count: Size, floats: fn(Int) -> [F64; n]) {
  if row % (capacity / n) != 0 { return }

  for ahead in 0..min(capacity / n, count - row) {
    for column, float in floats(row + ahead) { @prepared.set(ahead * n + column, float) }
  }

  @prepared.find()
  @next_slot = 0
}

pub inline fn Sheet.next_floats(edit self, count: Size) {
  claim (old @bytes).is_prefix_of(@bytes)

  var size = @bytes.size
  @bytes.grow_by(count * spelling_room, 0)
  for slot in @next_slot..@next_slot + count {
    invariant old @bytes.size <= size and (old @bytes).is_prefix_of(@bytes)

    if @prepared.spell(slot, edit @bytes[size..][..spelling_room]) is some(length) {
      @bytes[size + length] = ','
      size += length + 1
    } else {
      @bytes.truncate(size)
      @float(@prepared.get(slot))
      size = @bytes.size
      @bytes.grow_by(count * spelling_room, 0)
    }
  }

  @bytes.truncate(size)
  @next_slot += count
}
