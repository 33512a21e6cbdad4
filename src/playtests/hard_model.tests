// Generated hard games, against a model of their rules.
import /src/game { faults_in }
import /src/session { Session, game_in }
import /src/words
import ./helpers { small }
import ./turns { Kind, Turn }

// The hard rules, written apart from the game's code. An ordinary game stands in for the chip.
type HardModel {
  seed: u64,
  ordinary: Session,
  day: Int = 1,
  tests_today: Int = 0,
  is_jig_on: Bool = true,
  reports: List<Text> = [],
  log: Text = "",
  probed: Set<Int> = Set(),
  bill: Int = 0,
}

fn HardModel.jig(self) -> Text {
  Int(128 + (i128(@seed) + 45 * @day) % 128).hex(2).upper_ascii()
}

fn HardModel.bench(edit self, operands: Str) -> Text {
  if @tests_today == 3 { return "The bench is booked for the rest of the day.\n" }
  if @is_jig_on and not operands.starts_with(@jig()) {
    return "That dividend doesn't fit the jig.\n"
  }

  report = @ordinary.respond("test {operands}")
  listed = report.words().list().filter(word => word.has('@')).join(" ")
  @tests_today += 1
  @reports.push(report)
  @log.add("{"{@reports.size}".pad_start(2)}  day {@day}  {report[..4]}  {operands}  ")
  @log.add(if listed.is_empty() { "none\n" } else { "{listed}\n" })
  if report.starts_with("PASS") { return report }
  hint = "To see where the error starts, type probe {@reports.size}"
  "FAIL  {operands}\nOne of these is blank. {hint}:\n  {listed}\n"
}

fn HardModel.probe(edit self, number: Int) -> Text {
  if @reports.get(number - 1) is some(report) and report.starts_with("FAIL") {
    if not @probed.has(number) { @bill += 75_000 }
    @probed.add(number)
    return report
  }

  "The log has no failed test with that number.\n"
}

fn HardModel.unjig(edit self) -> Text {
  if @tests_today == 3 { return "The bench is booked for the rest of the day.\n" }
  if not @is_jig_on { return "The jig is already off.\n" }
  @is_jig_on = false
  @bill += 150_000
  "The jig is off for the rest of the day.\n"
}

fn HardModel.next_day(edit self) -> Text {
  morning = @ordinary.respond("next")
  if @day == 5 { return morning }
  (@day, @tests_today, @is_jig_on) = (@day + 1, 0, true)
  "{morning}Today's jig takes only dividends that begin {@jig()}.\n"
}

fn HardModel.respond(edit self, line: Str) -> Text {
  match line.cut(' ') {
    ("test", some(operands)) => @bench(operands)
    ("fix", some(_)) => @ordinary.respond(line)
    ("probe", some(number)) => @probe(number.to_int() else panic("it's a number"))
    ("unjig", none) => @unjig()
    ("next", none) => @next_day()
    else => panic("the model has no such move")
  }
}

fn profit_in(ending: Str) -> Int {
  line =
    ending.lines().first_where(line => line.starts_with("Profit")) else panic("it has a profit")
  line[6..].trim().replace("$", "").replace(",", "").to_int() else panic("it's in dollars")
}

test "a hard game is the ordinary one under the hard rules" (seed: u64, turns: List<Turn>) {
  kinds: List<Kind> = [:test_blank, :test_on_jig, :fix_blank, :probe, :unjig, :next]
  var played = Session(seed, small, is_hard: true)
  var model = HardModel { seed, ordinary: Session(seed, small) }

  // This start gives the generated turns a failure to probe.
  exposing = "test {words.operands(faults_in(game_in(played))[0].witness)}"
  for line in [exposing, "unjig", exposing] { expect played.respond(line) == model.respond(line) }
  for turn in turns {
    line = turn.line(kinds, played)
    expect played.respond(line) == model.respond(line)
  }

  expect played.respond("log") == model.log
  expect profit_in(played.ship()) == profit_in(model.ordinary.ship()) - model.bill
}
