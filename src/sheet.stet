// Some rows of a CSV file. Every cell in a report is a number or one word, so none needs quotes.

pub type Sheet { pub readonly text: Text = "" }

pub fn Sheet.new(expected_bytes: Size = 0) -> Sheet {
  var sheet = Sheet {}
  sheet.text.reserve(expected_bytes)
  sheet
}

pub fn Sheet.into_text(take self) -> Text { take @text }

// Each cell is followed by a comma, until `end_row` replaces the last one.
pub fn Sheet.word(edit self, word: Str) { @text.add("{word},") }

pub fn Sheet.int(edit self, number: Int) { @text.add("{number},") }

pub fn Sheet.float(edit self, number: F64) {
  if number == 0.0 and 1.0 / number < 0.0 { @text.push('-') }
  @text.add("{number},")
}

pub fn Sheet.end_row(edit self) {
  @text.truncate(@text.size - 1)
  @text.push('\n')
}
