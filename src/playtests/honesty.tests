// The proofs stop at the game's state, so these check that the words that the player reads are
// true.
import /src/session { Session }
import /src/suspects
import ./helpers { cells_named, small, transcript }
import ./turns { Kind, Turn }

test "a listed division is the one that's tested" {
  var played = Session(1, small)
  first = played.respond("search 80+19").lines()[1][4..19] + ""
  expect played.respond("test 1").contains(first)
  expect played.respond("test {each(0, 7, u64.max_value())}")
    .starts_with("The last search's list has no")
  expect played.prompt() == "day 1, 2 tests left> "
}

// A blank as an ending prints it, with the operands of a division that it spoils.
data Blank { cell: Text, operands: Text }

fn missed_in(ending: Str) -> List<Blank> {
  ending.lines().filter(line => line.contains("MISSED")).map(line => {
    parts = line.words().list()
    Blank { cell: parts[0], operands: parts[2..5].join(" ") }
  })
}

fn revealed_by(seed: u64) -> List<Blank> { missed_in(transcript(seed, [])[1]) }

test "the divisions that one game reveals win the replay" (seed: u64) {
  revealed = revealed_by(seed)
  var lines = List<Text>()
  for at, blank in revealed {
    lines.extend(["test {blank.operands}", "fix {blank.cell}"])
    if at == 2 { lines.push("next") }
  }

  replies = transcript(seed, lines)
  expect revealed.size == 5 and replies.count(reply => reply.starts_with("FAIL")) == 5
  expect replies[11].ends_with("That was the last: ship it!\n")
  expect replies[12].contains("No recall.") and replies[12].contains("$10,100,000")
}

fn expect_true_tip(morning: Str, blanks: [Text]) {
  expect morning.contains("no more blanks") == blanks.is_empty()
  if morning.cut_last(':').1 is some(columns) {
    expect columns.words().list().count(column => blanks.any(blank => blank.starts_with(column)))
      == 1
  }
}

fn expect_true_bench(reply: Str, blanks: [Text]) {
  named = reply.lines().flat_map(line => cells_named(line))
  expect named.any(cell => blanks.has(cell)) == reply.starts_with("FAIL")
}

// Each test is followed by a fix of the cell that it was aimed at.
test "what the game prints is true of the blanks that it reveals at the end" (
  seed: u64,
  turns: List<Turn>,
) {
  kinds: List<Kind> = [:test_blank, :test_witness, :next]
  revealed = revealed_by(seed)
  var played = Session(seed, small), blanks = revealed.map(blank => blank.cell), tests_today = 0
  expect_true_tip(played.opening(), blanks)
  for turn in turns {
    line = turn.line(kinds, played)
    reply = played.respond(line)
    cell = match turn.kind_among(kinds) {
      :test_blank => {
        expect line == "test {revealed[turn.which % 5].operands}"
        revealed[turn.which % 5].cell
      }
      :test_witness => suspects.cell(turn.suspect).name()
      else => {
        if reply.starts_with("Day") {
          expect_true_tip(reply, blanks)
          tests_today = 0
        }

        continue
      }
    }

    expect reply.starts_with("The bench is booked") == (tests_today == 3)
    if tests_today == 3 { continue }
    tests_today += 1
    expect_true_bench(reply, blanks)
    expect played.respond("fix {cell}").starts_with("{cell} was blank") == blanks.has(cell)
    blanks.retain(blank => blank != cell)
  }

  ending = played.ship()
  expect missed_in(ending).map(blank => blank.cell) == blanks
  expect ending.contains("No recall.") == blanks.is_empty()
}
