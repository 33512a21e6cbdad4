// A refused move gets its reason, and costs nothing.
import /src/session { Session, game_in }
import ./helpers { passes, passes_on_b4, small, transcript }

const bad_operand = "An operand is six hex digits, from 800000 to FFFFFF.\n"

test "a move that's refused costs no test" {
  var played = Session(1, small)
  expect played.respond("test 1") == "The last search's list has no division with that number.\n"
  expect played.respond("test 800000 0") == bad_operand
  expect played.respond("search B8+31 ? C")
    == "No divisor that fits that pattern is in that cell's column.\n"
  expect played.respond("fix B8+0") == "B8+0 isn't a suspect.\n"
  expect played.respond("fix B8+31").starts_with("The fab wants evidence")
  expect played.respond("") == ""
  expect played.prompt() == "day 1, 3 tests left> "
}

test "an operand with a leading 0 is refused for nothing, ahead of the bench's own refusals" {
  line = "{each("test", "trace")} {each("0C00000 8FFFFF", "C00000 / 008FFFFF")}"
  var played = Session(7, small, is_hard: each(false, true))
  for _ in 0..each(0, 3) { _ = played.respond(passes_on_b4) }
  before = copy played
  expect played.respond(line) == bad_operand
  expect played.prompt() == before.prompt() and game_in(played).log() == game_in(before).log()
}

test "the last day ends only by shipping" {
  replies = transcript(1, List.filled(5, "next") + List.filled(4, passes))
  expect replies[5] == "This is the last day. Type ship.\n"
  expect replies[8].starts_with("PASS")
    and replies[9] == "The bench is booked for the rest of the day.\n"
}
