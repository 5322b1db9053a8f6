// Reads back a list that `points` or `figures` printed. It shares no code with the program.

// The keys are the headings.
pub data Row { cells: Map<Text, Text> }

pub fn Row.get(self, heading: Str) -> Text {
  @cells.get(heading) else panic("there's no {heading}")
}

pub fn Row.number(self, heading: Str) -> F64? { @get(heading).to_float() }

pub fn Row.known(self, heading: Str) -> F64 { @number(heading) else panic("{heading} is empty") }

pub fn rows_of(list: Str) -> List<Row> {
  lines = list.lines().map(line => line.split(',').map(cell => Text(cell)))
  lines[1..].map(line => {
    var row = Row { cells: Map() }
    for i, heading in lines[0] { row.cells[heading] = line[i] }
    row
  })
}
