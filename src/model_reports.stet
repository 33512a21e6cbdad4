// What the reference model shows. These reports get the tester's notebook, and never the chip.
import ./cells { Cell }
import ./divider { Division }
import ./notebook { Notebook }
import ./reference
import ./search { Approach }
import ./suspects
import ./words

const most_listed = 6
const suspects_per_line = 4  // A fifth could pass the 80th column.

pub fn trace(division: Division, notes: Notebook) -> Text {
  path = reference.trace(division)
  var report = "{words.operands(division)} on the reference model\n"
  report.add("step remainder cell  digit where it is in the column\n")
  for at, step in path.steps {
    status = if suspects.at(step.cell) is some(suspect) {
      " {notes.status(suspect).name}"
    } else {
      ""
    }

    remainder = step.remainder.to_fixed(4).pad_start(9)
    digit = words.right(step.cell.designed_digit(), 3)
    figures = "{words.right(at + 1, 4)} {remainder} {step.cell.name().pad_end(5)} {digit}"
    report.add("{figures} {strip(step.cell)}{status}".trim_end() + "\n")
  }

  report + "Quotient {words.decimal(path.answer)}, remainder {path.answer.remainder}.\n"
}

// A character for the size of a cell's digit.
pub fn shade(cell: Cell) -> Str {
  if not cell.is_in_use() { return " " }
  match cell.designed_digit() {
    0 => "."
    -1 | 1 => "-"
    else => "="
  }
}

// Draws a column on its side, at two rows to a character, with an O at the cell.
fn strip(cell: Cell) -> Text {
  var drawing = ""
  for row in -44..44 by 2 {
    here = Cell { column: cell.column, row }
    drawing.add(if cell.row - row is 0 | 1 { "O" } else { shade(here) })
  }

  drawing
}

// Keeps the best approach for each set of open suspects, since two with the same set test the same.
pub fn shortlist(approaches: [Approach], notes: Notebook) -> List<Approach> {
  claim result.first() == approaches.first()
  claim every approach in result { approaches.has(approach) }

  var listed = List<Approach>(), seen = List<u64>()
  for approach in approaches {
    if listed.size == most_listed { break }
    var open: u64 = 0
    for suspect in suspects.crossed_by(approach.division) {
      if notes.may_be_blank(suspect) { open |= u64(1) << suspect }
    }

    if not seen.has(open) {
      seen.push(open)
      listed.push(approach)
    }
  }

  listed
}

const no_need = "Nothing reached it, but that cell isn't a suspect.\n"
const advice = """
  Nothing reached it. Try other patterns: the remainder climbs highest when the
  divisor is at the very top of its column.

  """

pub fn search_results(target: Cell, listed: [Approach], notes: Notebook) -> Text {
  var report =
    "    division         {"nearest to {target.name()}".pad_end(17)} open suspects @step\n"
  for at, approach in listed {
    how_near = if approach.gap == 0 { "hit" } else { "{approach.gap} off" }
    arrival = "{how_near} at step {approach.step + 1}".pad_end(17)
    start = "{words.right(at + 1, 2)}  {words.operands(approach.division)}  {arrival} "
    open = notes.open_on_path(approach.division)
    lines = open.chunks(suspects_per_line).map(part => words.crossings(approach.division, part))
    on_path = if open.is_empty() { "none" } else { lines.join("\n" + " ".repeat(start.size)) }
    report.add("{start}{on_path}\n")
  }

  if has_missed_a_suspect(target, listed) { return report + advice }
  if has_missed(listed) { report + no_need } else { report }
}

fn has_missed(listed: [Approach]) -> Bool { listed.all(approach => approach.gap > 0) }

pub fn has_missed_a_suspect(target: Cell, listed: [Approach]) -> Bool {
  has_missed(listed) and suspects.at(target) is not none
}
