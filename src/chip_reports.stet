// What the real chip did: on the bench, and then in customers' hands.
import ./chip
import ./divider { Answer, Division }
import ./game { BenchTest, LogEntry }
import ./launch { Launch }
import ./suspects { Suspect }
import ./words

pub fn bench(outcome: BenchTest) -> Text {
  division = outcome.division
  on_path = words.crossings(division, outcome.crossed)
  if outcome.has_passed() {
    lesson = if outcome.crossed.is_empty() {
      "It crossed no open suspect."
    } else {
      "Cleared: {on_path}"
    }

    return "PASS  {words.operands(division)} = {words.decimal(outcome.found)}\n{lesson}\n"
  }

  """
    FAIL  {words.operands(division)}
                   quotient       in base four, a digit for each step   remainder
    {answer_line("long division", outcome.expected)}
    {answer_line("the chip", outcome.found)}
    {"error".pad_end(29)} {base_four(outcome.error())}
    {"step".pad_end(29)} 1       5       9       13
    One of these is blank. Fix the one that was read where the error starts:
      {on_path}

    """
}

// A hard game's report of a failed test. It isn't given the chip's answer.
pub fn unprobed_failure(number: Int, division: Division, crossed: [Suspect]) -> Text {
  """
    FAIL  {words.operands(division)}
    One of these is blank. To see where the error starts, type probe {number}:
      {words.crossings(division, crossed)}

    """
}

fn answer_line(label: Str, answer: Answer) -> Text {
  "{label.pad_end(14)} {words.decimal(answer)}   {base_four(answer.quotient)} {"{answer.remainder}".pad_start(15)}"
}

fn base_four(number: Int) -> Text {
  number.to_radix(4, divider.step_count).char_list().map(digit => "{digit}").join(" ")
}

pub fn log(entries: [LogEntry]) -> Text {
  if entries.is_empty() { return "No tests yet.\n" }
  var report = ""
  for at, LogEntry { day, division, has_passed, crossed } in entries {
    on_path = if crossed.is_empty() { "none" } else { words.crossings(division, crossed) }
    report.add("{words.right(at + 1, 2)}  day {day}  {if has_passed { "PASS" } else { "FAIL" }}  ")
    report.add("{words.operands(division)}  {on_path}\n")
  }

  report
}

pub fn ending(shipped: Launch) -> Text {
  "The chip ships.\n\n{exposures(shipped)}\n{field_report(shipped)}\n{accounts(shipped)}\n{verdict(shipped)}\n"
}

fn exposures(shipped: Launch) -> Text {
  var report = "blank          a division that it spoils   gave          and not\n"
  for launch.Exposure { fault, wrong_answer } in shipped.exposures {
    report.add(
      "{suspects.cell(fault.suspect).name()}  {if fault.is_fixed { "fixed " } else { "MISSED" }}  "
    )
    report.add("{words.operands(fault.witness).pad_end(27)} {words.decimal(wrong_answer)}  ")
    report.add("{words.decimal(divider.long_division(fault.witness))}\n")
  }

  report
}

fn field_report(shipped: Launch) -> Text {
  var report = "customers         divisions    wrong  refunded         cost\n"
  for outcome in shipped.outcomes {
    report.add("{outcome.market.title.pad_end(16)} {words.right(outcome.divisions, 10)}")
    report.add("{words.right(outcome.wrong_answers, 9)}{words.right(outcome.refunded, 10)}")
    report.add("{words.dollars(outcome.cost()).pad_start(13)}\n")
  }

  report
}

fn accounts(shipped: Launch) -> Text {
  var lines: List<(Text, Int)> = [
    ("Sales", launch.sales),
    ("{shipped.days_early.with_noun("day", "days")} early", shipped.bonus()),
    (shipped.fixes.with_noun("fix", "fixes"), -shipped.fix_costs()),
  ]
  if shipped.extras is some(extras) {
    lines.push((extras.probes.with_noun("probe", "probes"), -extras.probe_costs()))
    lines.push((extras.jig_removals.with_noun("jig removal", "jig removals"), -extras.jig_costs()))
  }

  lines.append([
    ("Recall: {shipped.missed().with_noun("new mask", "new masks")}", -shipped.mask_costs()),
    ("Recall: refunds", -shipped.refunds()),
    ("Profit", shipped.profit()),
  ])
  lines
    .map(((label, amount)) => "{label.pad_end(24)}{words.dollars(amount).pad_start(12)}\n")
    .join("")
}

fn verdict(shipped: Launch) -> Str {
  if shipped.missed() == 0 {
    "No recall. Nobody will ever know your name, which is a tester's highest honor."
  } else if shipped.refunds() == 0 {
    "No customer noticed, but a professor did. It's a quiet recall."
  } else if shipped.profit() >= launch.sales * 3 / 4 {
    "The recall makes page twelve of the trade press. You keep your job."
  } else if shipped.profit() >= launch.sales / 4 {
    "The recall makes the evening news, and the jokes write themselves."
  } else {
    "The returned chips are made into key rings. Yours comes with a cardboard box."
  }
}
