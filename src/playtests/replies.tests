// What the help, the board and the log say, and that every reply fits the screen.
import /src/cells { Cell }
import /src/moves
import /src/session { Session }
import ./helpers { fails_in_88, small, transcript }
import ./turns { Kind, Turn, lines_for }

test "help lists the moves of the game being played" {
  (ordinary, hard) = (transcript(7, ["help"])[1], transcript(7, ["help"], is_hard: true)[1])
  expect ordinary.contains("\nlog ")
    and not ordinary.contains("jig")
    and not ordinary.contains("probe")
  expect ordinary.cut_text("\n\n").0.lines().all(move => hard.lines().has(move))
  expect hard.contains("\nunjig ") and hard.contains("\nprobe ")
  expect hard.lines().all(line => line.size <= 80)
}

test "help explains fix alone in both kinds of game" {
  text = transcript(7, ["help"], is_hard: each(false, true))[1]
  expect text.contains("\nfix  ") and text.contains("With no cell, fix goes by")
}

test "the board always ends by warning that a repeated tip is no evidence" (
  seed: u64,
  turns: List<Turn>,
  is_hard: Bool,
) {
  var played = Session(seed, small, is_hard)
  for turn in turns {
    _ = played.respond(turn.line(Kind.all, played))
    if played.has_shipped { return }
  }

  expect played.respond("board").lines().last()
    == "The fab tips a new blank when it can, so a column named twice is seldom blank."
}

test "the log keeps each granted test, with the suspects that it listed at the time" {
  replies = transcript(7, ["log", "test 1", fails_in_88, "fix 88-25", "next", fails_in_88, "log"])
  expect replies[1] == "No tests yet.\n"
  expect replies[7] == """
     1  day 1  FAIL  C00000 / 8FFFFF  88-25@3
     2  day 2  PASS  C00000 / 8FFFFF  none

    """
}

test "the game's own messages fit an 80-column terminal" {
  for reply in transcript(7, ["help", "board", "map", "next", "test EA7812 87FB4D", "fix 80+19"]) {
    expect reply.lines().all(line => line.size <= 80)
  }
}

// Each crosses all five of its column's suspects, which makes the longest lists.
const busiest = ["F400FD BFFFFE", "EA046C D7FFEE"]

test "every reply fits an 80-column terminal, whatever is searched for, traced or tested" (
  seed: u64,
  turns: List<Turn>,
  row: cells.Row,
) {
  set_time_limit(120s)
  operands = busiest[each(0..busiest.size)]
  some(:follow(:typed(division))) = moves.parse("trace {operands}") else panic("it's a trace")
  target = Cell { column: division.column(), row }
  crafted: List<Text> = [
    "unjig",
    "search {target.name()} {operands}",
    "trace 1",
    "test 1",
    "probe 1",
    "board",
    "log",
  ]
  is_hard = each(false, true)
  played = lines_for(turns, Session(seed, small, is_hard))
  for reply in transcript(seed, crafted + played + crafted, is_hard) {
    expect reply.lines().all(line => line.size <= 80)
  }
}
