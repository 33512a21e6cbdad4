// Small pieces of text that several reports share.
import ./divider { Answer, Division }
import ./reference
import ./suspects { Suspect }

pub fn operands(division: Division) -> Text {
  "{division.dividend.hex(6)} / {division.divisor.hex(6)}".upper_ascii()
}

// Ten places are enough to tell any two quotients apart.
pub fn decimal(answer: Answer) -> Text {
  (F64(answer.quotient) / F64(1 << divider.fraction_bits)).to_fixed(10)
}

pub fn dollars(amount: Int) -> Text {
  "{if amount < 0 { "-" } else { "" }}${amount.abs().with_commas()}"
}

pub fn right(value: Int, width: Int) -> Text { value.with_commas().pad_start(width) }

// Lists suspects that a division crosses, each with the first step that reads it, as in B8+30@8.
pub fn crossings(division: Division, crossed: [Suspect]) -> Text {
  steps = reference.trace(division).steps
  var parts = List<Text>()
  for suspect in crossed {
    cell = suspects.cell(suspect)
    at = steps.find_where(step => step.cell == cell) else panic("the division crosses the suspect")
    parts.push("{cell.name()}@{at + 1}")
  }

  parts.join(" ")
}
