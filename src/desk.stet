// The tester's desk, which has the free tools and all that they remember. It's given the notebook
// and the tips, and never the game, so it has no way to the chip.
import random
import ./board
import ./customers
import ./divider { Division, Operand }
import ./fab { Tip }
import ./jigs { Jig }
import ./model_reports
import ./moves { Choice }
import ./notebook { Notebook }
import ./query { Query }
import ./refusals { Refusal }
import ./search { Approach, Request }

pub type Desk {
  search_rng: random.Rng,  // This is apart from the game's, so searching changes nothing else.
  forecast_seed: u64,
  forecast: List<Int>? = none,  // It waits for the first board, since nothing else shows it.
  pub readonly listed: List<Division> = [],
  found_ahead: Deque<(Request, List<Approach>)> = Deque(),
}
  claim every (request, ends) in @found_ahead {
    ends.size > 0 and every end in ends { request.is_answered_by(end) }
  }

pub fn Desk.new(search_seed: u64, forecast_seed: u64) -> Desk {
  Desk { search_rng: random.new(search_seed), forecast_seed }
}

// Runs together the searches among the lines that are expected next. A search depends only on its
// line, the jig and how many came before it. This changes no reply, even if other lines come
// instead, or an `unjig` turns out to be refused.
pub fn Desk.look_ahead(edit self, lines: [Text], effort: Int, jig_now: Jig?, later_jigs: [Jig]) {
  var seeds = copy @search_rng, requests = List<Request>(), jig = jig_now, nights = 0
  for line in lines {
    match moves.parse(line) catch _ { continue } {
      some(:look_for(typed)) =>
        requests.push(Request(typed.goal(jig), seeds.next()) catch _ { continue })
      some(:unjig) => jig = none
      some(:next) if nights < later_jigs.size => {
        jig = later_jigs[nights]
        nights += 1
      }
      some(:ship) => break
      else => {}
    }
  }

  @found_ahead.clear()
  for at, found in search.approach_all(requests, effort) {
    @found_ahead.push_back((requests[at], found))
  }
}

pub fn Desk.show_board(edit self, notes: Notebook, tips: [Tip], market_size: Size) -> Text {
  forecast = @forecast else customers.forecast(@forecast_seed, market_size.ceil_div(2))
  @forecast = forecast
  board.suspect_list(notes, tips, forecast)
}

pub fn Desk.look_for(edit self, typed: Query, jig: Jig?, notes: Notebook, effort: Int) -> Text {
  spec wanted = typed.goal(jig)

  // Whether or not it was run ahead, a search shows something, and all that it shows is true.
  claim if fails {
    every divisor: Operand { not wanted.allows_divisor(divisor) }
  }

  claim before model_reports.search_results(target, shown, _) {
    target == wanted.cell and shown.size > 0 and every end in shown { wanted.is_answered_by(end) }
  }

  claim if succeeds {
    every division in @listed {
      wanted.dividend.matches(division.dividend) and wanted.allows_divisor(division.divisor)
    }
  }

  goal = typed.goal(jig)
  seed = @search_rng.next()
  request = Request(goal, seed)
  approaches = if @found_ahead.pop_front() is some((expected, found)) and expected == request {
    found
  } else {
    search.approach(goal, seed, effort)
  }

  shortlist = model_reports.shortlist(approaches, notes)
  @listed = shortlist.map(approach => approach.division)
  model_reports.search_results(goal.cell, shortlist, notes) + typed.jig_advice(jig, shortlist)
}

pub fn Desk.chosen(self, choice: Choice) -> Division {
  match choice {
    :typed(division) => division
    :listed(number) => {
      if not 1 <= number <= @listed.size { fail Refusal.not_listed }
      @listed[Int(number) - 1]
    }
  }
}
