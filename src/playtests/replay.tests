// The seed and the moves decide every reply, whatever else is done or expected in between.
import /src/session { Scale, Session }
import ./helpers { passes_on_b4, small, transcript }
import ./turns { Turn, lines_for }

test "the same seed and moves replay the same game" (seed: u64, turns: List<Turn>, is_hard: Bool) {
  lines = lines_for(turns, Session(seed, small, is_hard))
  expect transcript(seed, lines, is_hard) == transcript(seed, lines, is_hard)
}

test "using the free tools changes neither the tips nor the recall" (seed: u64) {
  plain = transcript(seed, ["next", "next"])
  curious = transcript(seed, ["search 80+20", "trace 1", "board", "help", "next", "next"])
  expect plain.last_items(3) == curious.last_items(3)
}

test "the forecast is the same whenever the board is first asked for" {
  scale = Scale { ..small, market_size: 6 }
  var early = Session(3, scale), late = Session(3, scale)
  first = early.respond("board")
  _ = late.respond("search 80+20")
  expect late.respond("board") == first and early.respond("board") == first
}

test "looking ahead changes no reply, whether or not those lines come" (
  seed: u64,
  turns: List<Turn>,
  other: List<Turn>,
  is_hard: Bool,
) {
  var plain = Session(seed, small, is_hard), foreseeing = copy plain, misled = copy plain
  lines = ["search 80+20", "search B8+31 ? C", "search", "search 80+20"] + lines_for(turns, plain)
  foreseeing.look_ahead(lines)
  misled.look_ahead(lines_for(other, plain) + lines)
  for line in lines {
    if plain.has_shipped { break }
    reply = plain.respond(line)
    expect foreseeing.respond(line) == reply and misled.respond(line) == reply
  }
}

test "a search keeps to the jig after an unjig that's refused, even if it was run ahead" {
  lines: List<Text> = [passes_on_b4, passes_on_b4, passes_on_b4, "unjig", "s 80+20"]
  var played = Session(7, small, is_hard: true)
  played.look_ahead(lines)
  for line in lines { _ = played.respond(line) }
  expect played.respond("trace 1").starts_with("B4")
}
