// Reads a printed report back, for the tests of the report and of the command.

// Returns the first line that starts with `label`.
pub fn line_of(text: Str, label: Str) -> Str {
  text.lines().first_where(line => line.starts_with(label)) else panic("no {label} line")
}

// Returns the rows of the table whose heading starts with `label`, or no rows if it's missing.
pub fn rows_of(text: Str, label: Str) -> List<Str> {
  lines = text.lines()
  heading = lines.find_where(line => line.starts_with(label)) else return []
  rest = lines[heading + 1..]
  copy rest[..rest.find_where(line => not line.starts_with(" ")) else rest.size]
}

pub fn word_in(line: Str, index: Int) -> Str {
  line.words().get(index) else panic("no word {index} in {line}")
}

// Reads the word at `index` in a line as a number.
pub fn number_in(line: Str, index: Int) -> F64 {
  word_in(line, index).trim_chars(ascii_set("$(")).to_float()
    else panic("no number {index} in {line}")
}

pub type Thousandths = Decimal(3)

// Reads a number that has at most three places exactly, as a count of thousandths.
pub fn thousandths_in(line: Str, index: Int) -> Int {
  (Thousandths.read(word_in(line, index)) else panic("no number {index} in {line}")).units
}
