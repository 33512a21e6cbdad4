// A game as a conversation: each line that the player types gets a reply. It uses no ports, so the
// seed and the lines decide everything.
part move_costs, proofs/fix_alone, proofs/secrecy

import random
import ./board
import ./cells { Cell }
import ./chip
import ./chip_reports
import ./customers
import ./desk { Desk }
import ./divider { Division }
import ./game { Game }
import ./help
import ./jigs { Schedule }
import ./model_reports
import ./moves { Move }
import ./refusals { Refusal }
import ./search
import ./suspects

// How much work the searches and the simulated customers do. Only tests ask for less.
pub data Scale { search_effort: Int = search.full_effort, market_size: Size = customers.full_size }

pub type Session {
  seed: u64,
  scale: Scale,
  game: Game,
  desk: Desk,
  pub readonly has_shipped: Bool = false,
}
  // Nothing turns the calendar back, or returns a test that was used today.
  claim every method {
    @game.day > old @game.day
      or (@game.day == old @game.day and @game.tests_today >= old @game.tests_today)
  }
  claim every method { @game.schedule == old @game.schedule }

pub fn Session.new(seed: u64, scale: Scale = Scale {}, is_hard: Bool = false) -> Session
    uses nothing {
  claim result.game.is_hard() == is_hard
  claim if result.game.schedule is some(week) {
    every day in 1..=game.last_day { week.on_day(day) == 128 + (seed + 45 * day) % 128 }
  }

  var seeds = random.new(seed)
  schedule: Schedule? = if is_hard { Schedule(seed) } else { none }
  Session {
    seed,
    scale,
    game: Game(seeds.next(), schedule),
    desk: Desk(seeds.next(), seeds.next()),
  }
}

pub fn Session.opening(self) -> Text uses nothing {
  """
    DIVIDER RECALL, seed {@seed}{if @game.is_hard() { ", hard" } else { "" }}

    The chip ships in {game.last_day} days, and {chip.blank_count} cells of its divider's quotient table are
    blank. They're among {suspects.count} suspects that ordinary divisions seldom visit. You
    have {game.tests_per_day} bench tests a day to expose them. Any that you miss mean a recall.

    Type help to see how, and board to see the suspects.

    {@morning()}
    """
}

pub fn Session.prompt(self) -> Text uses nothing {
  on_bench = if @game.jig() is some(jig) { ", jig {jigs.name(jig)}" } else { "" }
  "day {@game.day}, {@game.tests_left().with_noun("test", "tests")} left{on_bench}> "
}

pub fn Session.respond(edit self, line: Str) -> Text uses nothing {
  require not @has_shipped
  claim if moves.parse(line) returns some(move) { @has_paid_for(move, old self) }
  claim Game.bench_test.calls.size <= 1 and Game.fix.calls.size <= 1 and Game.probe.calls.size <= 1

  @play(moves.parse(line) else return "") catch refusal { refusals.reply(refusal) }
}

// Gets ready for the lines that are expected next. This changes no reply.
pub fn Session.look_ahead(edit self, lines: [Text]) uses nothing {
  @desk.look_ahead(lines, @scale.search_effort, @game.jig(), @game.later_jigs())
}

pub fn Session.ship(edit self) -> Text uses nothing {
  @has_shipped = true
  report = chip_reports.ending(@game.ship(@scale.market_size))
  "{report}To try this chip again, start with --seed {@seed}{if @game.is_hard() { " --hard" } else { "" }}\n"
}

fn Session.play(edit self, move: Move) -> Text {
  proved require not @has_shipped
  claim @has_paid_for(move, old self)

  match move {
    :look_for(query) => @desk.look_for(query, @game.jig(), @game.notebook, @scale.search_effort)
    :follow(choice) => model_reports.trace(@desk.chosen(choice), @game.notebook)
    :bench(choice) => @bench(@desk.chosen(choice))
    :fix(some(cell)) => @fix(cell)
    :fix(none) => {
      blank = @game.evident_blank() else fail @game.why_no_blank_is_evident()
      @fix(suspects.cell(blank))
    }
    :probe(number) => chip_reports.bench(@game.probe(number))
    :unjig => {
      @game.unjig()
      "The jig is off for the rest of the day.\n"
    }
    :board => @desk.show_board(@game.notebook, @game.tips(), @scale.market_size)
    :map => board.map(@game.notebook)
    :log => chip_reports.log(@game.log())
    :next => {
      @game.next_day()
      @morning()
    }
    :ship => @ship()
    :help => if @game.is_hard() { help.hard } else { help.ordinary }
  }
}

fn Session.bench(edit self, division: Division) -> Text {
  outcome = @game.bench_test(division)
  if @game.is_hard() and not outcome.has_passed() {
    return chip_reports.unprobed_failure(@game.log().size, division, outcome.crossed)
  }

  chip_reports.bench(outcome)
}

fn Session.fix(edit self, cell: Cell) -> Text {
  suspect = suspects.at(cell) else fail Refusal.not_a_suspect(cell)
  if not @game.fix(suspect) {
    return "{cell.name()} wasn't blank. The fab sends its bill anyway.\n"
  }

  left = chip.blank_count - @game.notebook.fixed_count()
  outlook = if left == 0 { "That was the last: ship it!" } else { "{left} to go." }
  "{cell.name()} was blank, and is fixed. That clears the rest of its column.\n{outlook}\n"
}

fn Session.morning(self) -> Text {
  jig = @game.jig() else return @todays_tip()
  "{@todays_tip()}Today's jig takes only dividends that begin {jigs.name(jig)}.\n"
}

fn Session.todays_tip(self) -> Text {
  tip = @game.tips().first_where(each_tip => each_tip.day == @game.day)
    else return "Day {@game.day}. The fab sees no more blanks.\n"
  names = tip.columns.map(column => cells.column_name(column)).join(" ")
  "Day {@game.day}. The fab sees a blank in exactly one of these columns: {names}\n"
}
