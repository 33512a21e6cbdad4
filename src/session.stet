// A game as a conversation: each line that the player types gets a reply. It uses no ports, so the
// seed and the lines decide everything.
import random
import ./board
import ./cells { Cell }
import ./chip
import ./chip_reports
import ./customers
import ./divider { Division }
import ./game { Game }
import ./model_reports
import ./moves { Choice, Move }
import ./search { Approach, Goal, Request }
import ./suspects

const help: Str = embed "help.txt"

// How much work the searches and the simulated customers do. Only tests ask for less.
pub data Scale { search_effort: Int = search.full_effort, market_size: Size = customers.full_size }

pub type Session {
  seed: u64,
  scale: Scale,
  game: Game,
  search_rng: random.Rng,  // This is apart from the game's, so searching changes nothing else.
  forecast_seed: u64,
  forecast: List<Int>? = none,  // It waits for the first board, since nothing else shows it.
  listed: List<Division> = [],
  found_ahead: Deque<(Request, List<Approach>)> = Deque(),
  pub readonly has_shipped: Bool = false,
}

pub fn Session.new(seed: u64, scale: Scale = Scale {}) -> Session {
  var seeds = random.new(seed)
  Session {
    seed,
    scale,
    game: Game(seeds.next()),
    search_rng: random.new(seeds.next()),
    forecast_seed: seeds.next(),
  }
}

pub fn Session.opening(self) -> Text {
  """
    DIVIDER RECALL, seed {@seed}

    The chip ships in {game.last_day} days, and {chip.blank_count} cells of its divider's quotient table are
    blank. They're among {suspects.count} suspects that ordinary divisions seldom visit. You
    have {game.tests_per_day} bench tests a day to expose them. Any that you miss mean a recall.

    Type help to see how, and board to see the suspects.

    {@morning()}
    """
}

pub fn Session.prompt(self) -> Text {
  "day {@game.day}, {@game.tests_left().with_noun("test", "tests")} left> "
}

pub fn Session.respond(edit self, line: Str) -> Text {
  require not @has_shipped

  move = moves.parse(line) catch mistake { return "{mistake.message}\n" }
  @play(move else return "") catch e {
    match e {
      game.Refusal(refusal) => "{explanation(refusal)}\n"
      search.WrongColumn(_) => "No divisor that fits that pattern is in that cell's column.\n"
      NotListed(_) => "The last search's list has no division with that number.\n"
    }
  }
}

// Runs together the searches among the lines that are expected next. A search depends only on its
// line and on how many came before it. This changes no reply, even if other lines come instead.
pub fn Session.look_ahead(edit self, lines: [Text]) {
  var seeds = copy @search_rng, requests = List<Request>()
  for line in lines {
    match moves.parse(line) catch _ { continue } {
      some(:look_for(goal)) => requests.push(Request(goal, seeds.next()) catch _ { continue })
      some(:ship) => break
      else => {}
    }
  }

  @found_ahead.clear()
  for at, found in search.approach_all(requests, @scale.search_effort) {
    @found_ahead.push_back((requests[at], found))
  }
}

pub fn Session.ship(edit self) -> Text {
  @has_shipped = true
  report = chip_reports.ending(@game.ship(@scale.market_size))
  "{report}To try this chip again, start with --seed {@seed}\n"
}

fn Session.play(edit self, move: Move) -> Text {
  match move {
    :look_for(goal) => @look_for(goal)
    :follow(choice) => model_reports.trace(@chosen(choice), @game.notebook)
    :bench(choice) => {
      division = @chosen(choice)
      chip_reports.bench(division, @game.bench_test(division))
    }
    :fix(cell) => @fix(cell)
    :board => @show_board()
    :map => board.map(@game.notebook)
    :next => if @game.next_day() { @morning() } else { "This is the last day. Type ship.\n" }
    :ship => @ship()
    :help => help
  }
}

fn Session.show_board(edit self) -> Text {
  forecast = @forecast else customers.forecast(@forecast_seed, @scale.market_size.ceil_div(2))
  @forecast = forecast
  board.suspect_list(@game.notebook, @game.tips, forecast)
}

fn Session.look_for(edit self, goal: Goal) -> Text {
  seed = @search_rng.next()
  request = Request(goal, seed)
  approaches = if @found_ahead.pop_front() is some((expected, found)) and expected == request {
    found
  } else {
    search.approach(goal, seed, @scale.search_effort)
  }

  shortlist = model_reports.shortlist(approaches, @game.notebook)
  @listed = shortlist.map(approach => approach.division)
  model_reports.search_results(goal.cell, shortlist, @game.notebook)
}

type NotListed {}

fn Session.chosen(self, choice: Choice) -> Division {
  match choice {
    :typed(division) => division
    :listed(number) => {
      if not 1 <= number <= @listed.size { fail NotListed {} }
      @listed[Int(number) - 1]
    }
  }
}

fn Session.fix(edit self, cell: Cell) -> Text {
  suspect = suspects.at(cell) else return "{cell.name()} isn't a suspect.\n"
  if not @game.fix(suspect) {
    return "{cell.name()} wasn't blank. The fab sends its bill anyway.\n"
  }

  left = chip.blank_count - @game.notebook.fixed_count()
  outlook = if left == 0 { "That was the last: ship it!" } else { "{left} to go." }
  "{cell.name()} was blank, and is fixed. That clears the rest of its column.\n{outlook}\n"
}

fn Session.morning(self) -> Text {
  tip = @game.tips.first_where(each_tip => each_tip.day == @game.day)
    else return "Day {@game.day}. The fab sees no more blanks.\n"
  names = tip.columns.map(column => cells.column_name(column)).join(" ")
  "Day {@game.day}. The fab sees a blank in exactly one of these columns: {names}\n"
}

table explanation(refusal: game.Refusal) -> Str {
  :out_of_tests => "The bench is booked for the rest of the day."
  :no_evidence  => "The fab wants evidence: a failed bench test that crossed that cell."
  :not_blank    => "You already know that cell isn't blank."
}
