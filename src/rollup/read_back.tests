// Reads a printed report back as rows of figures. It expects the names that a random bill has.

// A printed row's indent, its first cell with each number as #, and all its numbers in millionths.
pub data Row { indent: Int, label: Text, numbers: List<Int> }

// The number in a word such as "1,500+" or "0.085", if it is one.
pub fn millionths(word: Str) -> Int? {
  digits = word.trim_suffix("+").replace(",", "")
  (whole, fraction) = digits.cut('.')
  "{whole}{(fraction else "").pad_end(6, '0')}".to_int()
}

// A name in a random bill has two words, and its number is left in the label.
pub fn read_row(row: Str) -> Row {
  cells = row.split_text("  ").map(cell => cell.trim()).filter(cell => not cell.is_empty())
  var label = List<Text>(), numbers = List<Int>()
  for at, word in cells[0].words().list() {
    if at > 1 and millionths(word) is some(number) {
      label.push("#")
      numbers.push(number)
    } else {
      label.push(word)
    }
  }

  numbers.append(cells[1..].filter_map(cell => millionths(cell)))
  Row { indent: row.size - row.trim_start().size, label: label.join(" "), numbers }
}

// A row's figure in the `column`th column from the right. A blank counts as nothing.
pub fn Row.amount(self, column: Int) -> Int { @numbers.get(@numbers.size - column) else 0 }

// The rows of each table that begins with `heading`, without that first line.
pub fn printed_tables(report: Str, heading: Str) -> List<List<Row>> {
  report.split_text("\n\n")
    .filter(section => section.starts_with(heading))
    .map(section => section.lines()[1..].map(row => read_row(row)))
}
