import ./divider { Division }
import ./suspects { Suspect }
import ./words

const small = Scale { search_effort: 20, market_size: 1 }

fn transcript(seed: u64, lines: [Text], is_hard: Bool = false) -> List<Text> {
  var played = Session(seed, small, is_hard), replies = [played.opening()] + List<Text>()
  for line in lines {
    if not played.has_shipped { replies.push(played.respond(line)) }
  }

  if not played.has_shipped { replies.push(played.ship()) }
  replies
}

type Typed =
  | look_for(Suspect)
  | pick(u8)
  | test_witness(Suspect)
  | follow(Division)
  | fix(Suspect)
  | fix_alone
  | probe(u8)
  | unjig
  | log
  | next
  | other(Text)

fn Typed.line(self) -> Text {
  match self {
    :look_for(suspect) => "search {suspects.cell(suspect).name()}"
    :pick(number) => "test {number % 3}"
    :test_witness(suspect) => "test {words.operands(suspects.witness(suspect))}"
    :follow(division) => "trace {words.operands(division)}"
    :fix(suspect) => "fix {suspects.cell(suspect).name()}"
    :fix_alone => "fix"
    :probe(number) => "probe {number % 3}"
    :unjig => "unjig"
    :log => "log"
    :next => "next"
    :other(text) => text
  }
}

test "the same seed and moves replay the same game" (seed: u64, typed: List<Typed>, is_hard: Bool) {
  lines = typed.map(move => move.line())
  expect transcript(seed, lines, is_hard) == transcript(seed, lines, is_hard)
}

test "the free tools say the same whichever chip is on the bench" (
  seed: u64,
  other: u64,
  suspect: Suspect,
) {
  var first = Session(seed, small), second = Session(seed, small)
  second.game = Game(other)
  witness = words.operands(suspects.witness(suspect))
  for line in [
    "map",
    "search {suspects.cell(suspect).name()}",
    "trace 1",
    "trace {witness}",
    "fix {suspects.cell(suspect).name()}",
  ] {
    expect first.respond(line) == second.respond(line)
  }
}

fn expect_same_free_replies(edit first: Session, edit second: Session, suspect: Suspect) {
  name = suspects.cell(suspect).name()
  witness = words.operands(suspects.witness(suspect))
  for line in [
    "board",
    "map",
    "log",
    "help",
    "search {name}",
    "trace 1",
    "trace {witness}",
    "test 9",
    "?!",
  ] {
    expect first.respond(line) == second.respond(line) and first.prompt() == second.prompt()
  }
}

// These two chips get the same tips on the first two days, and share only the blank at 80+20.
fn twins() -> (Session, Session) {
  var first = Session(1, small), second = copy first
  (first.game, second.game) = (Game(754), Game(6466))
  (first, second)
}

test "the free tools say the same for two chips, after a pass, a new day, a failure and a fix" {
  var (first, second) = twins()
  suspect = each(0, 6, 17)  // These are blank on both chips, the first alone, and the second alone.
  expect_same_free_replies(edit first, edit second, suspect)
  for (line, start) in [
    ("test {words.operands(suspects.witness(8))}", "PASS"),
    ("next", "Day 2"),
    ("test {words.operands(suspects.witness(0))}", "FAIL"),
    ("fix 80+20", "80+20 was blank"),
  ] {
    reply = first.respond(line)
    expect reply.starts_with(start) and second.respond(line) == reply
    expect_same_free_replies(edit first, edit second, suspect)
  }

  expect first.ship() != second.ship()
}

test "the free tools say the same for two chips, for as long as the chips and the fab have" (
  typed: List<Typed>,
  suspect: Suspect,
) {
  var (first, second) = twins()
  for move in typed {
    var (first_after, second_after) = (copy first, copy second)
    is_same = first_after.respond(move.line()) == second_after.respond(move.line())
    expect is_same or move is not :look_for(_) | :follow(_)
    if is_same and not first_after.has_shipped { (first, second) = (first_after, second_after) }
  }

  expect_same_free_replies(edit first, edit second, suspect)
}

test "using the free tools changes neither the tips nor the recall" (seed: u64) {
  plain = transcript(seed, ["next", "next"])
  curious = transcript(seed, ["search 80+20", "trace 1", "board", "help", "next", "next"])
  expect plain.last_items(3) == curious.last_items(3)
}

test "a move that's refused costs no test" {
  var played = Session(1, small)
  expect played.respond("test 1") == "The last search's list has no division with that number.\n"
  expect played.respond("test 800000 0") == bad_operand
  expect played.respond("search B8+31 ? C")
    == "No divisor that fits that pattern is in that cell's column.\n"
  expect played.respond("fix B8+0") == "B8+0 isn't a suspect.\n"
  expect played.respond("fix B8+31").starts_with("The fab wants evidence")
  expect played.respond("") == ""
  expect played.prompt() == "day 1, 3 tests left> "
}

const bad_operand = "An operand is six hex digits, from 800000 to FFFFFF.\n"

test "an operand with a leading 0 is refused for nothing, ahead of the bench's own refusals" {
  line = "{each("test", "trace")} {each("0C00000 8FFFFF", "C00000 / 008FFFFF")}"
  var played = Session(7, small, is_hard: each(false, true))
  for _ in 0..each(0, 3) { _ = played.respond("test B40000 800000") }
  before = copy played
  expect played.respond(line) == bad_operand
  expect played.prompt() == before.prompt() and played.game.log() == before.game.log()
}

test "the jig refuses a test for nothing, after any other refusal, and never a trace" {
  var played = Session(7, small, is_hard: true)
  expect played.respond("test C00000 8FFFFF") == "That dividend doesn't fit the jig.\n"
  expect played.respond("trace C00000 8FFFFF").starts_with("C00000 / 8FFFFF on the reference")
  expect played.prompt() == "day 1, 3 tests left, jig B4> " and played.game.log().is_empty()
  for _ in 0..3 {
    expect played.respond("test B40000 800000").starts_with("PASS")
  }

  expect played.respond("test C00000 8FFFFF") == "The bench is booked for the rest of the day.\n"
}

const jig_advice = "The jig may rule it out. A dividend pattern of ?? searches without the jig."

test "a miss points to the jig just when it's on, and the dividend pattern keeps to it" {
  // Every jig has its turn, since ?4 and B? are a bit or a digit away from spelling out 84 and B0.
  var played = Session(u64(each(0..128)), small, is_hard: true)
  jig = jigs.name(played.game.jig() else panic("it's a hard game"))
  (high, low) = (jig[..1], jig[1..])
  keeping: List<Text> = ["", "?", "? B8", jig, jig.lower_ascii(), "{jig}?3", "{jig}0000 B8"]
  others: List<Text> = [
    "??",
    "???",
    high,
    "{high}?",
    "?{low}",
    "??{jig}",
    "{high}{if low == "0" { 1 } else { 0 }}",
  ]
  for is_jig_on in [true, false] {
    for patterns in keeping + others {
      reply = played.respond("search B8+31 {patterns}")
      is_due = is_jig_on and keeping.has(patterns) and not reply.contains("hit at")
      expect reply.ends_with("very top of its column.\n{jig_advice}\n") == is_due
      expect reply.contains("jig") == is_due
    }

    _ = played.respond("unjig")
  }
}

test "a hit, a miss of a cell that isn't a suspect and an ordinary game say nothing of the jig" {
  (line, is_hard, verdict) = each(
    ("search E8-41 B43FE4 EFFFC5", true, "hit at step 11"),
    ("search B8+40", true, "isn't a suspect"),
    ("search B8+31 B4", false, "Try other patterns"),
  )

  reply = transcript(7, [line], is_hard)[1]
  expect reply.contains(verdict) and not reply.contains("jig")
}

test "unjig takes the jig off until morning, and is billed once for each day" {
  var played = Session(7, small, is_hard: true)
  expect played.respond("unjig") == "The jig is off for the rest of the day.\n"
  expect played.respond("unjig") == "The jig is already off.\n"
  expect played.prompt() == "day 1, 3 tests left> "
  for _ in 0..3 {
    expect played.respond("test C00000 800000").starts_with("PASS")
  }

  expect played.respond("unjig") == "The bench is booked for the rest of the day.\n"
  _ = played.respond("next")
  expect played.respond("test C00000 800000") == "That dividend doesn't fit the jig.\n"
  expect played.ship().lines().has("1 jig removal              -$150,000")
}

test "a probe shows what an ordinary game did at the time, and is billed once for each test" {
  spoiled = "test C00000 8FFFFF"
  later: List<Text> = ["fix 88-25", "next", "probe 1", "probe 1", "probe 3"]
  replies = transcript(7, ["unjig", spoiled, spoiled, spoiled] + later, is_hard: true)
  expect replies[3] == """
    FAIL  C00000 / 8FFFFF
    One of these is blank. To see where the error starts, type probe 2:
      88-25@3

    """
  expect replies[7..10].all(reply => reply == transcript(7, [spoiled])[1])
  expect replies[10].lines().has("2 probes                   -$150,000")
}

test "a probe of anything but a failed test is refused, for nothing" {
  number = each("", "0", "2", "3", "-1", "x", "1 1", "18446744073709551615", "18446744073709551617")
  lines: List<Text> = ["unjig", "test C00000 8FFFFF", "test C00000 800000", "probe {number}"]
  replies = transcript(7, lines, is_hard: true)
  expect replies[4] == "The log has no failed test with that number.\n"
  expect replies[5].lines().has("0 probes                          $0")
}

test "an ordinary game has none of a hard game's moves or bills" {
  replies = transcript(7, ["test C00000 8FFFFF", each("unjig", "probe 1", "probe x", "probe")])
  expect replies[2] == "That's only in a hard game.\n"
  expect not replies[3].contains("jig") and not replies[3].contains("probe")
}

const name_a_cell = "Name one cell, as in: fix B8+30\n"

fn probe_first(number: Int) -> Text {
  "Test {number} isn't probed. Type probe {number} first, or name one cell.\n"
}

// After these lines, `fix` alone has the same reply, board and ending as naming this blank.
fn expect_fix_means(blank: Str, lines: [Text], is_hard: Bool = false) {
  replies = transcript(7, lines + ["fix", "board"], is_hard)
  expect replies[lines.size + 1].starts_with("{blank} was blank")
  expect replies == transcript(7, lines + ["fix {blank}", "board"], is_hard)
}

fn expect_fix_refused(reply: Str, lines: [Text], is_hard: Bool = false) {
  replies = transcript(7, lines + ["fix", "board"], is_hard)
  expect replies[lines.size + 1] == reply
  expect replies.last_items(2) == transcript(7, lines + ["board"], is_hard).last_items(2)
}

// Seed 7's chip fails these.
const fails_in_80 = "test 8913A8 85FD38"  // It crosses 80-22, and then the blank 80+19.
const fails_in_e8 = "test F4C000 EFBFFF"  // It crosses E8-40, and then the blank E8-41.

test "fix alone mends the newest failure first, from any day, and with no test left" {
  lines: List<Text> = [fails_in_80, fails_in_e8, "test C00000 800000", each("", "next")]
  expect_fix_means("E8-41", lines)
  expect_fix_means("E8-41", lines + ["fix E8-40"])
  expect_fix_means("80+19", lines + [each("fix", "fix E8-41")])
}

test "fix alone is refused for nothing when no failure is left to mend" {
  expect_fix_refused(name_a_cell, [])
  expect_fix_refused(name_a_cell, ["test C00000 800000"])
  expect_fix_refused(name_a_cell, [fails_in_e8, fails_in_e8, each("fix", "fix E8-41")])
  expect_fix_refused(name_a_cell, ["unjig", fails_in_e8, "fix E8-41"], is_hard: true)
}

test "fix alone doesn't stand in for a probe, or move on to an older failure" {
  expect_fix_refused(probe_first(1), ["unjig", fails_in_e8], is_hard: true)
  expect_fix_refused(probe_first(2), ["unjig", fails_in_e8, fails_in_e8], is_hard: true)
  expect_fix_refused(probe_first(2), ["unjig", fails_in_80, "probe 1", fails_in_e8], is_hard: true)
}

test "fix alone asks for a probe by the log's number, past later passes and mended failures" {
  earlier: List<Text> = ["unjig", "test C00000 800000", "next", "unjig"]
  later: List<Text> = ["test C00000 8FFFFF", "fix", "test C00000 800000"]
  lines = earlier + [fails_in_e8] + later
  expect_fix_refused(probe_first(2), lines, is_hard: true)
  expect_fix_means("E8-41", lines + ["fix", "probe 2"], is_hard: true)
}

test "fix with more than one word keeps its old reply while a probe is wanted" {
  expect transcript(7, ["unjig", fails_in_e8, "fix E8-40 E8-41"], is_hard: true)[3] == name_a_cell
}

test "in a hard game, fix alone goes by a probe of any failure in the column" {
  lines: List<Text> = ["unjig", fails_in_e8, "test F1181C EFD6D8", "probe {each(1, 2)}"]
  expect_fix_means("E8-41", lines, is_hard: true)
}

test "fix alone needs no probe when only one suspect could be the blank" {
  expect_fix_means("88-25", ["unjig", "test C00000 8FFFFF"], is_hard: true)

  // A wrong fix or a pass clears the other suspect.
  cleared: List<Text> = ["unjig", fails_in_e8, each("fix E8-40", "test F4A28D EF6BD0")]
  expect_fix_means("E8-41", cleared, is_hard: true)

  // The first of these lists 80+20 and 80+19, so the two failures share only the blank.
  expect_fix_means("80+19", ["unjig", "test 9D02C5 87F830", fails_in_80], is_hard: true)
}

test "help lists the moves of the game being played" {
  (ordinary, hard) = (transcript(7, ["help"])[1], transcript(7, ["help"], is_hard: true)[1])
  expect ordinary.contains("\nlog ")
    and not ordinary.contains("jig")
    and not ordinary.contains("probe")
  expect ordinary.cut_text("\n\n").0.lines().all(move => hard.lines().has(move))
  expect hard.contains("\nunjig ") and hard.contains("\nprobe ")
  expect hard.lines().all(line => line.size <= 80)
}

test "help explains fix alone in both kinds of game" {
  text = transcript(7, ["help"], is_hard: each(false, true))[1]
  expect text.contains("\nfix  ") and text.contains("With no cell, fix goes by")
}

test "a hard game has the ordinary game's chip, tips and customers" (seed: u64) {
  lines: List<Text> = List.filled(4, "next")
  (ordinary, hard) = (transcript(seed, lines), transcript(seed, lines, is_hard: true))
  expect hard[0].contains(ordinary[0].cut('\n').1 else panic("the opening has many lines"))
  for day in 1..=4 { expect hard[day].starts_with("{ordinary[day]}Today's jig") }
  expect hard[5].cut_text("Sales").0 == ordinary[5].cut_text("Sales").0
}

test "a listed division is the one that's tested" {
  var played = Session(1, small)
  first = played.respond("search 80+19").lines()[1][4..19] + ""
  expect played.respond("test 1").contains(first)
  expect played.respond("test {each(0, 7, u64.max_value())}")
    .starts_with("The last search's list has no")
  expect played.prompt() == "day 1, 2 tests left> "
}

test "the log keeps each granted test, with the suspects that it listed at the time" {
  spoiled = "test C00000 8FFFFF"
  replies = transcript(7, ["log", "test 1", spoiled, "fix 88-25", "next", spoiled, "log"])
  expect replies[1] == "No tests yet.\n"
  expect replies[7] == """
     1  day 1  FAIL  C00000 / 8FFFFF  88-25@3
     2  day 2  PASS  C00000 / 8FFFFF  none

    """
}

test "the last day ends only by shipping" {
  replies = transcript(1, List.filled(5, "next") + List.filled(4, "test C00000 800000"))
  expect replies[5] == "This is the last day. Type ship.\n"
  expect replies[8].starts_with("PASS")
    and replies[9] == "The bench is booked for the rest of the day.\n"
}

test "the divisions that one game reveals win the replay" (seed: u64) {
  revealed =
    transcript(seed, [])[1].lines().filter(line => line.contains("MISSED")).map(line => "{line}")
  var lines = List<Text>()
  for at, line in revealed {
    parts = line.words().list()
    lines.extend(["test {parts[2]} {parts[4]}", "fix {parts[0]}"])
    if at == 2 { lines.push("next") }
  }

  replies = transcript(seed, lines)
  expect revealed.size == 5 and replies.count(reply => reply.starts_with("FAIL")) == 5
  expect replies[11].ends_with("That was the last: ship it!\n")
  expect replies[12].contains("No recall.") and replies[12].contains("$10,100,000")
}

test "the game's own messages fit an 80-column terminal" {
  for reply in transcript(7, ["help", "board", "map", "next", "test EA7812 87FB4D", "fix 80+19"]) {
    expect reply.lines().all(line => line.size <= 80)
  }
}

// Each crosses all five of its column's suspects, which makes the longest lists.
const busiest = ["F400FD BFFFFE", "EA046C D7FFEE"]

test "every reply fits an 80-column terminal, whatever is searched for, traced or tested" (
  seed: u64,
  typed: List<Typed>,
  row: cells.Row,
) {
  set_time_limit(120s)
  operands = busiest[each(0..busiest.size)]
  some(:follow(:typed(division))) = moves.parse("trace {operands}") else panic("it's a trace")
  target = Cell { column: division.column(), row }
  crafted: List<Text> = [
    "unjig",
    "search {target.name()} {operands}",
    "trace 1",
    "test 1",
    "probe 1",
    "board",
    "log",
  ]
  played = typed.map(move => move.line())
  for reply in transcript(seed, crafted + played + crafted, is_hard: each(false, true)) {
    expect reply.lines().all(line => line.size <= 80)
  }
}

test "looking ahead changes no reply, whether or not those lines come" (
  seed: u64,
  typed: List<Typed>,
  other: List<Typed>,
  is_hard: Bool,
) {
  lines =
    ["search 80+20", "search B8+31 ? C", "search", "search 80+20"] + typed.map(move => move.line())
  var plain = Session(seed, small, is_hard), foreseeing = copy plain, misled = copy plain
  foreseeing.look_ahead(lines)
  misled.look_ahead(other.map(move => move.line()) + lines)
  for line in lines {
    if plain.has_shipped { break }
    reply = plain.respond(line)
    expect foreseeing.respond(line) == reply and misled.respond(line) == reply
  }
}

test "a search keeps to the jig after an unjig that's refused, even if it was run ahead" {
  lines: List<Text> = ["t B40000 800000", "t B40000 800000", "t B40000 800000", "unjig", "s 80+20"]
  var played = Session(7, small, is_hard: true)
  played.look_ahead(lines)
  for line in lines { _ = played.respond(line) }
  expect played.respond("trace 1").starts_with("B4")
}

test "the board always ends by warning that a repeated tip is no evidence" (
  seed: u64,
  typed: List<Typed>,
  is_hard: Bool,
) {
  var played = Session(seed, small, is_hard)
  for move in typed {
    _ = played.respond(move.line())
    if played.has_shipped { return }
  }

  expect played.respond("board").lines().last()
    == "The fab tips a new blank when it can, so a column named twice is seldom blank."
}

test "the forecast is the same whenever the board is first asked for" {
  scale = Scale { ..small, market_size: 6 }
  var early = Session(3, scale), late = Session(3, scale)
  first = early.respond("board")
  _ = late.respond("search 80+20")
  expect late.respond("board") == first and early.respond("board") == first
}

// The proofs stop at the game's state, so this checks the words that the player reads, against the
// blanks that the ending reveals.
type Turn = expose(u8) | test_and_fix(Suspect) | rest

fn cells_named(line: Str) -> List<Text> {
  line.words().list().filter(word => word.has('@')).map(word => "{word.cut('@').0}")
}

fn expect_true_tip(morning: Str, blanks: [Text]) {
  expect morning.contains("no more blanks") == blanks.is_empty()
  if morning.cut_last(':').1 is some(columns) {
    expect columns.words().list().count(column => blanks.any(blank => blank.starts_with(column)))
      == 1
  }
}

fn expect_true_bench(reply: Str, blanks: [Text]) {
  named = reply.lines().flat_map(line => cells_named(line))
  expect named.any(cell => blanks.has(cell)) == reply.starts_with("FAIL")
}

test "what the game prints is true of the blanks that it reveals at the end" (
  seed: u64,
  turns: List<Turn>,
) {
  revealed = transcript(seed, [])[1]
    .lines()
    .filter(line => line.contains("MISSED"))
    .map(line => line.words().list().map(word => "{word}"))
  var played = Session(seed, small), blanks = revealed.map(parts => parts[0]), tests_today = 0
  expect_true_tip(played.morning(), blanks)
  for turn in turns {
    (cell, operands) = match turn {
      :expose(which) => (revealed[which % 5][0], revealed[which % 5][2..5].join(" "))
      :test_and_fix(suspect) =>
        (suspects.cell(suspect).name(), words.operands(suspects.witness(suspect)))
      :rest => {
        morning = played.respond("next")
        if morning.starts_with("Day") {
          expect_true_tip(morning, blanks)
          tests_today = 0
        }

        continue
      }
    }

    bench = played.respond("test {operands}")
    expect bench.starts_with("The bench is booked") == (tests_today == 3)
    if tests_today == 3 { continue }
    tests_today += 1
    expect_true_bench(bench, blanks)
    expect played.respond("fix {cell}").starts_with("{cell} was blank") == blanks.has(cell)
    blanks.retain(blank => blank != cell)
  }

  ending = played.ship()
  expect ending.lines().filter(line => line.contains("MISSED")).map(line => "{line.cut(' ').0}")
    == blanks
  expect ending.contains("No recall.") == blanks.is_empty()
}

// The hard rules, written apart from the game's code. An ordinary game stands in for the chip.
type HardModel {
  seed: u64,
  ordinary: Session,
  day: Int = 1,
  tests_today: Int = 0,
  is_jig_on: Bool = true,
  reports: List<Text> = [],
  log: Text = "",
  probed: Set<Int> = Set(),
  bill: Int = 0,
}

fn HardModel.jig(self) -> Text {
  Int(128 + (i128(@seed) + 45 * @day) % 128).hex(2).upper_ascii()
}

fn HardModel.bench(edit self, operands: Str) -> Text {
  if @tests_today == 3 { return "The bench is booked for the rest of the day.\n" }
  if @is_jig_on and not operands.starts_with(@jig()) {
    return "That dividend doesn't fit the jig.\n"
  }

  report = @ordinary.respond("test {operands}")
  listed = report.words().list().filter(word => word.has('@')).join(" ")
  @tests_today += 1
  @reports.push(report)
  @log.add("{"{@reports.size}".pad_start(2)}  day {@day}  {report[..4]}  {operands}  ")
  @log.add(if listed.is_empty() { "none\n" } else { "{listed}\n" })
  if report.starts_with("PASS") { return report }
  hint = "To see where the error starts, type probe {@reports.size}"
  "FAIL  {operands}\nOne of these is blank. {hint}:\n  {listed}\n"
}

fn HardModel.probe(edit self, number: Int) -> Text {
  if @reports.get(number - 1) is some(report) and report.starts_with("FAIL") {
    if not @probed.has(number) { @bill += 75_000 }
    @probed.add(number)
    return report
  }

  "The log has no failed test with that number.\n"
}

fn HardModel.unjig(edit self) -> Text {
  if @tests_today == 3 { return "The bench is booked for the rest of the day.\n" }
  if not @is_jig_on { return "The jig is already off.\n" }
  @is_jig_on = false
  @bill += 150_000
  "The jig is off for the rest of the day.\n"
}

fn HardModel.next_day(edit self) -> Text {
  morning = @ordinary.respond("next")
  if @day == 5 { return morning }
  (@day, @tests_today, @is_jig_on) = (@day + 1, 0, true)
  "{morning}Today's jig takes only dividends that begin {@jig()}.\n"
}

fn profit_in(ending: Str) -> Int {
  line =
    ending.lines().first_where(line => line.starts_with("Profit")) else panic("it has a profit")
  line[6..].trim().replace("$", "").replace(",", "").to_int() else panic("it's in dollars")
}

type HardTurn = expose(u8) | on_jig(Suspect) | fix(u8) | probe(u8) | unjig | rest

test "a hard game is the ordinary one under the hard rules" (seed: u64, turns: List<HardTurn>) {
  faults = Session(seed, small).game.ship(0).exposures.map(exposure => exposure.fault)
  var played = Session(seed, small, is_hard: true)
  var model = HardModel { seed, ordinary: Session(seed, small) }

  // This start gives the generated turns a failure to probe.
  start: List<HardTurn> = [:expose(0), :unjig, :expose(0)]
  for turn in start + turns {
    (line, expected) = match turn {
      :expose(which) => {
        operands = words.operands(faults[which % 5].witness)
        ("test {operands}", model.bench(operands))
      }
      :on_jig(suspect) => {
        operands = model.jig() + words.operands(suspects.witness(suspect))[2..]
        ("test {operands}", model.bench(operands))
      }
      :fix(which) => {
        fix = "fix {suspects.cell(faults[which % 5].suspect).name()}"
        (fix, model.ordinary.respond(fix))
      }
      :probe(which) => {
        number = Int(which) % (model.reports.size + 2)
        ("probe {number}", model.probe(number))
      }
      :unjig => ("unjig", model.unjig())
      :rest => ("next", model.next_day())
    }

    expect played.respond(line) == expected
  }

  expect played.respond("log") == model.log
  expect profit_in(played.ship()) == profit_in(model.ordinary.ship()) - model.bill
}

type Failure { number: Int, listed: List<Text> }

// A player who does what `fix` alone should, by reading the reports and counting the steps.
type Reader {
  tests: Int = 0,
  failures: List<Failure> = [],  // Each is kept until it's mended.
  counted: List<Text> = [],      // The cells that were read where an error row starts.
  cleared: List<Text> = [],
}

fn Reader.study(edit self, reply: Str) {
  named = cells_named(reply)
  if reply.lines().first_where(line => line.starts_with("error ")) is some(row) {
    zeros = row.words().list()[1..].find_where(digit => digit != "0") else panic("it's an error")
    suspect = reply.words().first_where(word => word.ends_with("@{zeros + 1}"))
      else panic("a suspect is read there")
    @counted.extend(cells_named(suspect))
  }

  if reply.starts_with("PASS") { @cleared.extend(named) }
  if reply.contains("wasn't blank") { @cleared.push(reply.cut(' ').0) }
  if reply.contains("is fixed") {
    @failures.retain(failure => failure.listed[0][..2] != reply[..2])
  }
}

fn Reader.cell_to_fix(self) -> Text? {
  newest = (try @failures.last()).listed
  if newest.first_where(cell => @counted.has(cell)) is some(cell) { return cell }
  in_column =
    @failures.map(failure => failure.listed).filter(listed => listed[0][..2] == newest[0][..2])
  left = newest.filter(cell => not @cleared.has(cell) and in_column.all(listed => listed.has(cell)))
  if left is [only] { only } else { none }
}

// Most of these cross several suspects, in the columns where seed 7 has its blanks.
const crowded = [
  "B4D1BB 87FFA8", "8913A8 85FD38", "9D02C5 87F830", "BA0668 87E167", "C02FF7 8FFFFE",
  "EFFFF3 8FFFFC", "C00000 8FFFFF", "D74BB5 97FFCB", "852E17 C7FD17", "F1181C EFD6D8",
  "B43300 EFD8FF", "F4A28D EF6BD0",
]

type FixTurn = bench(u8) | guess(u8) | probe(u8) | fix_alone | rest

test "fix alone does what a player could work out from the reports" (
  any_seed: u64,
  turns: List<FixTurn>,
) {
  var played = Session(each(7, any_seed), small, is_hard: each(false, true)), reader = Reader {}
  for turn in turns {
    listed = reader.failures.flat_map(failure => failure.listed)
    line: Text = match turn {
      :bench(which) => "test {crowded[Int(which) % crowded.size]}"
      :guess(_) if listed.is_empty() => continue
      :guess(which) => "fix {listed[Int(which) % listed.size]}"
      :probe(which) => "probe {1 + Int(which) % (played.game.log().size + 1)}"
      :fix_alone => "fix"
      :rest => "next"
    }

    _ = played.respond("unjig")
    reply = played.respond(line)
    if turn is :bench(_) and not reply.starts_with("The bench is booked") {
      reader.tests += 1
      if reply.starts_with("FAIL") {
        reader.failures.push(Failure { number: reader.tests, listed: cells_named(reply) })
      }
    }

    reader.study(reply)

    var short = copy played, long = copy played
    if reader.cell_to_fix() is some(cell) {
      expected = long.respond("fix {cell}")
      expect expected.starts_with("{cell} was blank") and short.respond("fix") == expected
    } else if reader.failures.last() is some(newest) {
      expect short.respond("fix") == probe_first(newest.number)
      var obedient = copy short
      _ = obedient.respond("probe {newest.number}")
      expect obedient.respond("fix").contains("was blank, and is fixed")
    } else {
      expect short.respond("fix") == name_a_cell
    }

    expect short.game.fixes == long.game.fixes and short.game.notebook == long.game.notebook
    expect short.game.probed == played.game.probed
  }
}
