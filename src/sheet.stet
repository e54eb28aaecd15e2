// Reads the cells of a CSV file by column name, and says which line is at fault.
import csv
import zone { Zone }
import ./units { Amount, Seconds, parse_amount }

pub data BadLine { line: Int, message: Text }

// A row's cells are in the order that its columns were asked for.
pub data Row { line: Int, cells: List<Text> }

pub fn each_row(text: Str, columns: [Str], handle: fn(Row) fails BadLine) {
  read_rows(text, columns, handle) catch csv.ParseError(e) {
    fail BadLine { line: e.line, message: "{e.kind.message()}" }
  }
}

fn read_rows(text: Str, columns: [Str], handle: fn(Row) fails BadLine) {
  // A named reader would refuse unused columns that share a name.
  var reader = csv.reader(text, ',')
  names: List<Text> = if reader.next() {
    reader.row.map(name => name.trim().lower_ascii())
  } else {
    []
  }

  places = columns.map(column => {
    if names.count(name => name == column) > 1 {
      fail csv.ParseError { line: reader.line, kind: :duplicate_column }
    }

    names.find_where(name => name == column)
      else fail BadLine { line: reader.line, message: "there is no column named \"{column}\"" }
  })

  while reader.next() {
    if reader.row.size != names.size {
      fail csv.ParseError { line: reader.line, kind: :wrong_cell_count }
    }

    // Spreadsheets often save rows of empty cells.
    if reader.row.all(cell => cell.is_blank()) { continue }
    var cells = List<Text>()
    for place in places { cells.push(reader.row[place].trim()) }
    handle(Row { line: reader.line, cells })
  }
}

pub fn Row.fault(self, message: Str) -> BadLine { BadLine { line: @line, message } }

pub fn Row.amount(self, column: Int) -> Amount {
  parse_amount(@cells[column])
    else fail @fault("\"{@cells[column]}\" isn't a number between -1e9 and 1e9")
}

pub fn Row.gate(self, column: Int) -> Text {
  if @cells[column].is_empty() { fail @fault("the gate has no name") }
  @cells[column]
}

pub fn Row.time(self, column: Int, local: Zone) -> Seconds {
  cell = @cells[column]

  // A date by itself would be read as midnight, which nobody logged.
  written = if cell.has(':') { zone.parse_iso8601(cell) } else { none }
  parsed = written else fail @fault("\"{cell}\" isn't a time such as 2026-05-04 13:30")
  match parsed.moment_in(local) {
    :unique(moment) => moment.seconds()
    :ambiguous(_, _) | :skipped(_, _) =>
      fail @fault("the clocks changed around \"{cell}\", so it needs an offset such as +01:00")
  }
}
