// A search as the player typed it, and the whole rule of how a jig bears on one.
//
// Each function takes the jig that's on the bench. There's none in an ordinary game, or after
// `unjig`.
import ./cells { Cell }
import ./divider { Operand }
import ./jigs { Jig }
import ./model_reports
import ./search { Approach, Goal, Pattern }

// `dividend` is none if the player left it to the jig.
pub data Query { cell: Cell, dividend: Pattern? = none, divisor: Pattern = search.anything }

// Only a lone ? is like leaving the pattern out, so that ?? can still search every dividend.
pub fn leaves_it_to_the_jig(dividend_pattern: Str) -> Bool { dividend_pattern == "?" }

pub fn Query.goal(self, jig: Jig?) -> Goal {
  claim result.cell == @cell and result.divisor == @divisor
  claim if @dividend is some(typed) { result.dividend == typed }

  // Left to the jig, it searches just the dividends that the bench would take.
  claim every dividend: Operand {
    if @dividend is none {
      result.dividend.matches(dividend)
        == if jig is some(digits) { jigs.fits(dividend, digits) } else { true }
    }
  }

  on_bench = if jig is some(digits) { Pattern.beginning(digits) } else { search.anything }
  Goal { cell: @cell, dividend: @dividend else on_bench, divisor: @divisor }
}

// What follows the search's results. It's empty unless the jig may be why a suspect was missed.
pub fn Query.jig_advice(self, jig: Jig?, listed: [Approach]) -> Str {
  digits = jig else return ""
  has_kept_to_jig = @goal(jig).dividend.is_within(Pattern.beginning(digits))
  if not has_kept_to_jig or not model_reports.has_missed_a_suspect(@cell, listed) { return "" }
  "The jig may rule it out. A dividend pattern of ?? searches without the jig.\n"
}
