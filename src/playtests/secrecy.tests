// The free tools say nothing about the chip.
import /src/game { Game }
import /src/session { Session, with_game }
import /src/suspects { Suspect }
import /src/words
import ./helpers { small }
import ./turns { Kind, Turn }

fn free_lines(suspect: Suspect) -> List<Text> {
  name = suspects.cell(suspect).name()
  witness = words.operands(suspects.witness(suspect))
  ["board", "map", "log", "help", "search {name}", "trace 1", "trace {witness}", "test 9", "?!"]
}

fn expect_same_replies(edit first: Session, edit second: Session, lines: [Text]) {
  for line in lines {
    expect first.respond(line) == second.respond(line) and first.prompt() == second.prompt()
  }
}

test "the free tools say the same whichever chip is on the bench" (
  seed: u64,
  other: u64,
  suspect: Suspect,
) {
  var first = Session(seed, small), second = with_game(first, Game(other))

  // The board has the tips, which differ. With no failure yet, the fix is refused.
  lines = free_lines(suspect).filter(line => line != "board")
  expect_same_replies(edit first, edit second, lines + ["fix {suspects.cell(suspect).name()}"])
}

// These two chips get the same tips on the first two days, and share only the blank at 80+20.
fn twins() -> (Session, Session) {
  start = Session(1, small)
  (with_game(start, Game(754)), with_game(start, Game(6466)))
}

test "the free tools say the same for two chips, after a pass, a new day, a failure and a fix" {
  var (first, second) = twins()
  suspect = each(0, 6, 17)  // These are blank on both chips, the first alone, and the second alone.
  expect_same_replies(edit first, edit second, free_lines(suspect))
  for (line, start) in [
    ("test {words.operands(suspects.witness(8))}", "PASS"),
    ("next", "Day 2"),
    ("test {words.operands(suspects.witness(0))}", "FAIL"),
    ("fix 80+20", "80+20 was blank"),
  ] {
    reply = first.respond(line)
    expect reply.starts_with(start) and second.respond(line) == reply
    expect_same_replies(edit first, edit second, free_lines(suspect))
  }

  expect first.ship() != second.ship()
}

test "the free tools say the same for two chips, for as long as the chips and the fab have" (
  turns: List<Turn>,
  suspect: Suspect,
) {
  var (first, second) = twins()
  for turn in turns {
    line = turn.line(Kind.all, first)
    var (first_after, second_after) = (copy first, copy second)
    is_same = first_after.respond(line) == second_after.respond(line)
    expect is_same or turn.kind is not :look_for | :follow
    if is_same and not first_after.has_shipped { (first, second) = (first_after, second_after) }
  }

  expect_same_replies(edit first, edit second, free_lines(suspect))
}
