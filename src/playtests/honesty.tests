// The proofs stop at the game's state, so these check that the words that the player reads are
// true.
import /src/session { Session }
import /src/suspects { Suspect }
import /src/words
import ./helpers { blanks_in, cells_named, missed_in, small, transcript }

test "a listed division is the one that's tested" {
  var played = Session(1, small)
  first = played.respond("search 80+19").lines()[1][4..19] + ""
  expect played.respond("test 1").contains(first)
  expect played.respond("test {each(0, 7, u64.max_value())}")
    .starts_with("The last search's list has no")
  expect played.prompt() == "day 1, 2 tests left> "
}

test "the divisions that one game reveals win the replay" (seed: u64) {
  revealed = blanks_in(Session(seed, small))
  var lines = List<Text>()
  for at, blank in revealed {
    lines.extend(["test {blank.operands}", "fix {blank.cell}"])
    if at == 2 { lines.push("next") }
  }

  replies = transcript(seed, lines)
  expect revealed.size == 5 and replies.count(reply => reply.starts_with("FAIL")) == 5
  expect replies[11].ends_with("That was the last: ship it!\n")
  expect replies[12].contains("No recall.") and replies[12].contains("$10,100,000")
}

fn expect_true_tip(morning: Str, blanks: [Text]) {
  expect morning.contains("no more blanks") == blanks.is_empty()
  if morning.cut_last(':').1 is some(columns) {
    expect columns.words().list().count(column => blanks.any(blank => blank.starts_with(column)))
      == 1
  }
}

fn expect_true_bench(reply: Str, blanks: [Text]) {
  named = reply.lines().flat_map(line => cells_named(line))
  expect named.any(cell => blanks.has(cell)) == reply.starts_with("FAIL")
}

type Turn = expose(u8) | test_and_fix(Suspect) | rest

test "what the game prints is true of the blanks that it reveals at the end" (
  seed: u64,
  turns: List<Turn>,
) {
  revealed = blanks_in(Session(seed, small))
  var played = Session(seed, small), blanks = revealed.map(blank => blank.cell), tests_today = 0
  expect_true_tip(played.opening(), blanks)
  for turn in turns {
    (cell, operands) = match turn {
      :expose(which) => (revealed[which % 5].cell, revealed[which % 5].operands)
      :test_and_fix(suspect) =>
        (suspects.cell(suspect).name(), words.operands(suspects.witness(suspect)))
      :rest => {
        morning = played.respond("next")
        if morning.starts_with("Day") {
          expect_true_tip(morning, blanks)
          tests_today = 0
        }

        continue
      }
    }

    bench = played.respond("test {operands}")
    expect bench.starts_with("The bench is booked") == (tests_today == 3)
    if tests_today == 3 { continue }
    tests_today += 1
    expect_true_bench(bench, blanks)
    expect played.respond("fix {cell}").starts_with("{cell} was blank") == blanks.has(cell)
    blanks.retain(blank => blank != cell)
  }

  ending = played.ship()
  expect missed_in(ending).map(blank => blank.cell) == blanks
  expect ending.contains("No recall.") == blanks.is_empty()
}
