// `fix` with no cell.
import /src/session { Session, game_in }
import ./helpers { cells_named, fails_in_80, fails_in_88, fails_in_e8, passes, small, transcript }
import ./turns { Kind, Turn }

const name_a_cell = "Name one cell, as in: fix B8+30\n"

fn probe_first(number: Int) -> Text {
  "Test {number} isn't probed. Type probe {number} first, or name one cell.\n"
}

// After these lines, `fix` alone has the same reply, board and ending as naming this blank.
fn expect_fix_means(blank: Str, lines: [Text], is_hard: Bool = false) {
  replies = transcript(7, lines + ["fix", "board"], is_hard)
  expect replies[lines.size + 1].starts_with("{blank} was blank")
  expect replies == transcript(7, lines + ["fix {blank}", "board"], is_hard)
}

fn expect_fix_refused(reply: Str, lines: [Text], is_hard: Bool = false) {
  replies = transcript(7, lines + ["fix", "board"], is_hard)
  expect replies[lines.size + 1] == reply
  expect replies.last_items(2) == transcript(7, lines + ["board"], is_hard).last_items(2)
}

test "fix alone mends the newest failure first, from any day, and with no test left" {
  lines: List<Text> = [fails_in_80, fails_in_e8, passes, each("", "next")]
  expect_fix_means("E8-41", lines)
  expect_fix_means("E8-41", lines + ["fix E8-40"])
  expect_fix_means("80+19", lines + [each("fix", "fix E8-41")])
}

test "fix alone is refused for nothing when no failure is left to mend" {
  expect_fix_refused(name_a_cell, [])
  expect_fix_refused(name_a_cell, [passes])
  expect_fix_refused(name_a_cell, [fails_in_e8, fails_in_e8, each("fix", "fix E8-41")])
  expect_fix_refused(name_a_cell, ["unjig", fails_in_e8, "fix E8-41"], is_hard: true)
}

test "fix alone doesn't stand in for a probe, or move on to an older failure" {
  expect_fix_refused(probe_first(1), ["unjig", fails_in_e8], is_hard: true)
  expect_fix_refused(probe_first(2), ["unjig", fails_in_e8, fails_in_e8], is_hard: true)
  expect_fix_refused(probe_first(2), ["unjig", fails_in_80, "probe 1", fails_in_e8], is_hard: true)
}

test "fix alone asks for a probe by the log's number, past later passes and mended failures" {
  earlier: List<Text> = ["unjig", passes, "next", "unjig"]
  later: List<Text> = [fails_in_88, "fix", passes]
  lines = earlier + [fails_in_e8] + later
  expect_fix_refused(probe_first(2), lines, is_hard: true)
  expect_fix_means("E8-41", lines + ["fix", "probe 2"], is_hard: true)
}

test "fix with more than one word is told to name one cell, even while a probe is wanted" {
  expect transcript(7, ["unjig", fails_in_e8, "fix E8-40 E8-41"], is_hard: true)[3] == name_a_cell
}

test "in a hard game, fix alone goes by a probe of any failure in the column" {
  lines: List<Text> = ["unjig", fails_in_e8, "test F1181C EFD6D8", "probe {each(1, 2)}"]
  expect_fix_means("E8-41", lines, is_hard: true)
}

test "fix alone needs no probe when only one suspect could be the blank" {
  expect_fix_means("88-25", ["unjig", fails_in_88], is_hard: true)

  // A wrong fix or a pass clears the other suspect.
  cleared: List<Text> = ["unjig", fails_in_e8, each("fix E8-40", "test F4A28D EF6BD0")]
  expect_fix_means("E8-41", cleared, is_hard: true)

  // The first of these lists 80+20 and 80+19, so the two failures share only the blank.
  expect_fix_means("80+19", ["unjig", "test 9D02C5 87F830", fails_in_80], is_hard: true)
}

type Failure { number: Int, listed: List<Text> }

// A player who does what `fix` alone should, by reading the reports and counting the steps.
type Reader {
  tests: Int = 0,
  failures: List<Failure> = [],  // Each is kept until it's mended.
  counted: List<Text> = [],      // The cells that were read where an error row starts.
  cleared: List<Text> = [],
}

fn Reader.study(edit self, reply: Str) {
  named = cells_named(reply)
  if reply.lines().first_where(line => line.starts_with("error ")) is some(row) {
    zeros = row.words().list()[1..].find_where(digit => digit != "0") else panic("it's an error")
    suspect = reply.words().first_where(word => word.ends_with("@{zeros + 1}"))
      else panic("a suspect is read there")
    @counted.extend(cells_named(suspect))
  }

  if reply.starts_with("PASS") { @cleared.extend(named) }
  if reply.contains("wasn't blank") { @cleared.push(reply.cut(' ').0) }
  if reply.contains("is fixed") {
    @failures.retain(failure => failure.listed[0][..2] != reply[..2])
  }
}

fn Reader.cell_to_fix(self) -> Text? {
  newest = (try @failures.last()).listed
  if newest.first_where(cell => @counted.has(cell)) is some(cell) { return cell }
  in_column =
    @failures.map(failure => failure.listed).filter(listed => listed[0][..2] == newest[0][..2])
  left = newest.filter(cell => not @cleared.has(cell) and in_column.all(listed => listed.has(cell)))
  if left is [only] { only } else { none }
}

test "fix alone does what a player could work out from the reports" (
  any_seed: u64,
  turns: List<Turn>,
) {
  kinds: List<Kind> = [:test_crowded, :fix_crossed, :probe, :fix_alone, :next]
  var played = Session(each(7, any_seed), small, is_hard: each(false, true)), reader = Reader {}
  for turn in turns {
    _ = played.respond("unjig")
    reply = played.respond(turn.line(kinds, played))
    if turn.kind_among(kinds) is :test_crowded and not reply.starts_with("The bench is booked") {
      reader.tests += 1
      if reply.starts_with("FAIL") {
        reader.failures.push(Failure { number: reader.tests, listed: cells_named(reply) })
      }
    }

    reader.study(reply)

    var short = copy played, long = copy played
    if reader.cell_to_fix() is some(cell) {
      expected = long.respond("fix {cell}")
      expect expected.starts_with("{cell} was blank") and short.respond("fix") == expected
    } else if reader.failures.last() is some(newest) {
      expect short.respond("fix") == probe_first(newest.number)
      var obedient = copy short
      _ = obedient.respond("probe {newest.number}")
      expect obedient.respond("fix").contains("was blank, and is fixed")
    } else {
      expect short.respond("fix") == name_a_cell
    }

    expect game_in(short).fixes == game_in(long).fixes
      and game_in(short).notebook == game_in(long).notebook
    expect game_in(short).probed == game_in(played).probed
  }
}
