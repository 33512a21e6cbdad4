// Overviews of what the tester knows. They get the notebook, and never the chip.
import ./cells { Cell, Row }
import ./fab { Tip }
import ./model_reports
import ./notebook { Notebook }
import ./suspects { Suspect }

// `forecast` has the refunds, in dollars, that are at stake on each suspect.
pub fn suspect_list(notes: Notebook, tips: [Tip], forecast: [Int]) -> Text {
  require forecast.size == suspects.count

  var report = "column  tip days   each suspect's row, and the refunds forecast if it's blank\n"
  for column in 0..cells.column_count {
    days = tips.filter(tip => tip.columns.has(column)).map(tip => "{tip.day}").join("")
    entries = suspects.in_column(column)
      .map(suspect => entry(suspect, notes, forecast[suspect]).pad_end(12))
    report.add(
      "  {cells.column_name(column)}    {days.pad_end(10)} {entries.join("")}".trim_end() + "\n"
    )
  }

  report.add(
    "Blanks fixed: {notes.fixed_count()}. A ! marks a suspect that a failed test crossed.\n"
  )
  report + "The fab tips a new blank when it can, so a column named twice is seldom blank.\n"
}

fn entry(suspect: Suspect, notes: Notebook, at_stake: Int) -> Text {
  state = match notes.status(suspect) {
    :untested => roughly(at_stake)
    :implicated => "{roughly(at_stake)}!"
    :clear => "ok"
    :fixed => "FIXED"
  }

  "{suspects.cell(suspect).name()[2..]} {state}"
}

fn roughly(dollars: Int) -> Text {
  if dollars < 1_000_000 { "${dollars / 1000}k" } else { "${(F64(dollars) / 1e6).to_fixed(1)}M" }
}

const legend = """
  Digits:  . 0   - 1   = 2      Suspects:  ? untested  ! implicated  o ok  F fixed
  Where half a column has suspects, no division is known to get beyond them.

  """

// The table is too tall for a screen, so its negative half is folded up beside the positive one.
pub fn map(notes: Notebook) -> Text {
  var drawing = ""
  for height in reverse 0..44 {
    drawing.add("{map_row(height, notes)}      {map_row(-1 - height, notes)}".trim_end() + "\n")
  }

  for place in 0..2 {
    label = List
      .filled_by(cells.column_count, column => "{cells.column_name(column)[place..place + 1]}")
      .join(" ")
    drawing.add("    {label}          {label}\n")
  }

  drawing + legend
}

fn map_row(row: Row, notes: Notebook) -> Text {
  symbols = List.filled_by(cells.column_count, column => symbol(Cell { column, row }, notes))
  "{Cell { column: 0, row }.name()[2..].pad_start(3)} {symbols.join(" ")}"
}

fn symbol(cell: Cell, notes: Notebook) -> Text {
  match notes.status(suspects.at(cell) else return model_reports.shade(cell)) {
    :untested => "?"
    :implicated => "!"
    :clear => "o"
    :fixed => "F"
  }
}
