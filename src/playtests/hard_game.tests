// The jig and the probe.
import /src/jigs
import /src/session { Session, game_in }
import ./helpers { fails_in_88, passes, passes_on_b4, small, transcript }

test "a hard game has the ordinary game's chip, tips and customers" (seed: u64) {
  lines: List<Text> = List.filled(4, "next")
  (ordinary, hard) = (transcript(seed, lines), transcript(seed, lines, is_hard: true))
  expect hard[0].contains(ordinary[0].cut('\n').1 else panic("the opening has many lines"))
  for day in 1..=4 { expect hard[day].starts_with("{ordinary[day]}Today's jig") }
  expect hard[5].cut_text("Sales").0 == ordinary[5].cut_text("Sales").0
}

test "an ordinary game has none of a hard game's moves or bills" {
  replies = transcript(7, [fails_in_88, each("unjig", "probe 1", "probe x", "probe")])
  expect replies[2] == "That's only in a hard game.\n"
  expect not replies[3].contains("jig") and not replies[3].contains("probe")
}

test "the jig refuses a test for nothing, after any other refusal, and never a trace" {
  var played = Session(7, small, is_hard: true)
  expect played.respond(fails_in_88) == "That dividend doesn't fit the jig.\n"
  expect played.respond(fails_in_88.replace("test", "trace"))
    .starts_with("C00000 / 8FFFFF on the reference")
  expect played.prompt() == "day 1, 3 tests left, jig B4> " and game_in(played).log().is_empty()
  for _ in 0..3 { expect played.respond(passes_on_b4).starts_with("PASS") }

  expect played.respond(fails_in_88) == "The bench is booked for the rest of the day.\n"
}

test "unjig takes the jig off until morning, and is billed once for each day" {
  var played = Session(7, small, is_hard: true)
  expect played.respond("unjig") == "The jig is off for the rest of the day.\n"
  expect played.respond("unjig") == "The jig is already off.\n"
  expect played.prompt() == "day 1, 3 tests left> "
  for _ in 0..3 { expect played.respond(passes).starts_with("PASS") }

  expect played.respond("unjig") == "The bench is booked for the rest of the day.\n"
  _ = played.respond("next")
  expect played.respond(passes) == "That dividend doesn't fit the jig.\n"
  expect played.ship().lines().has("1 jig removal              -$150,000")
}

const jig_advice = "The jig may rule it out. A dividend pattern of ?? searches without the jig."

test "a miss points to the jig just when it's on, and the dividend pattern keeps to it" {
  // Every jig has its turn, since ?4 and B? are a bit or a digit away from spelling out 84 and B0.
  var played = Session(u64(each(0..128)), small, is_hard: true)
  jig = jigs.name(game_in(played).jig() else panic("it's a hard game"))
  (high, low) = (jig[..1], jig[1..])
  keeping: List<Text> = ["", "?", "? B8", jig, jig.lower_ascii(), "{jig}?3", "{jig}0000 B8"]
  others: List<Text> = [
    "??",
    "???",
    high,
    "{high}?",
    "?{low}",
    "??{jig}",
    "{high}{if low == "0" { 1 } else { 0 }}",
  ]
  for is_jig_on in [true, false] {
    for patterns in keeping + others {
      reply = played.respond("search B8+31 {patterns}")
      is_due = is_jig_on and keeping.has(patterns) and not reply.contains("hit at")
      expect reply.ends_with("very top of its column.\n{jig_advice}\n") == is_due
      expect reply.contains("jig") == is_due
    }

    _ = played.respond("unjig")
  }
}

test "a hit, a miss of a cell that isn't a suspect and an ordinary game say nothing of the jig" {
  (line, is_hard, verdict) = each(
    ("search E8-41 B43FE4 EFFFC5", true, "hit at step 11"),
    ("search B8+40", true, "isn't a suspect"),
    ("search B8+31 B4", false, "Try other patterns"),
  )

  reply = transcript(7, [line], is_hard)[1]
  expect reply.contains(verdict) and not reply.contains("jig")
}

test "a probe shows what an ordinary game did at the time, and is billed once for each test" {
  later: List<Text> = ["fix 88-25", "next", "probe 1", "probe 1", "probe 3"]
  replies = transcript(7, ["unjig", fails_in_88, fails_in_88, fails_in_88] + later, is_hard: true)
  expect replies[3] == """
    FAIL  C00000 / 8FFFFF
    One of these is blank. To see where the error starts, type probe 2:
      88-25@3

    """
  expect replies[7..10].all(reply => reply == transcript(7, [fails_in_88])[1])
  expect replies[10].lines().has("2 probes                   -$150,000")
}

test "a probe of anything but a failed test is refused, for nothing" {
  number = each("", "0", "2", "3", "-1", "x", "1 1", "18446744073709551615", "18446744073709551617")
  lines: List<Text> = ["unjig", fails_in_88, passes, "probe {number}"]
  replies = transcript(7, lines, is_hard: true)
  expect replies[4] == "The log has no failed test with that number.\n"
  expect replies[5].lines().has("0 probes                          $0")
}
