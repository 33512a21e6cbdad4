// What the player types.
import ./cells { Cell }
import ./divider { Division, Operand }
import ./jigs { Jig }
import ./search { Goal, Pattern }

// A division is either typed out, or picked by its number in the last search's list.
pub type Choice = typed(Division) | listed(u64)

pub type Move =
  | look_for(Goal)
  | follow(Choice)
  | bench(Choice)
  | fix(Cell?)   // With no cell, the game works out which is meant.
  | probe(u64?)  // The game refuses one with no number, in words that depend on its kind.
  | unjig
  | board
  | map
  | log
  | next
  | ship
  | help

pub table Mistake | message: Str {
  unknown_command | "That isn't a command. Type help for the list."
  extra_words     | "That command takes nothing after it."
  bad_search      | "Search for one cell, with up to two patterns, as in: search B8+30 A3 BFF"
  bad_fix         | "Name one cell, as in: fix B8+30"
  bad_choice      | "Give a search result's number, or two operands such as 800BF6 BFFFFC."
  bad_cell        | "A cell is a column (80, 88, 90 ... F8) and a signed row, such as B8+30."
  bad_operand     | "An operand is six hex digits, from 800000 to FFFFFF."
  bad_pattern     | "A pattern is up to six hex digits or ?s, and begins with 8 to F or a ?."
}

// Returns none for a line that has only spaces, or a comment after #. `jig` is the one that's on.
pub fn parse(line: Str, jig: Jig? = none) -> Move? {
  lowered = line.cut('#').0.lower_ascii()
  words = lowered.words().list()
  command = try words.first()
  rest = words[1..]
  match command {
    "search" | "s" => :look_for(goal(rest, jig))
    "trace" | "r" => :follow(choice(rest))
    "test" | "t" => :bench(choice(rest))
    "fix" | "f" => match rest {
      [] => :fix(none)
      [name] => :fix(cell(name))
      else => fail Mistake.bad_fix
    }
    "probe" => :probe(if rest is [number] { number.to_u64() } else { none })
    "unjig" => alone(:unjig, rest)
    "board" | "b" => alone(:board, rest)
    "map" | "m" => alone(:map, rest)
    "log" | "l" => alone(:log, rest)
    "next" | "n" => alone(:next, rest)
    "ship" | "quit" => alone(:ship, rest)
    "help" | "h" | "?" => alone(:help, rest)
    else => fail Mistake.unknown_command
  }
}

fn alone(move: Move, rest: [Str]) -> Move {
  if not rest.is_empty() { fail Mistake.extra_words }
  move
}

fn goal(words: [Str], jig: Jig?) -> Goal {
  match words {
    [name] => Goal { cell: cell(name), dividend: dividend_pattern("?", jig) }
    [name, dividend] => Goal { cell: cell(name), dividend: dividend_pattern(dividend, jig) }
    [name, dividend, divisor] => Goal {
      cell: cell(name),
      dividend: dividend_pattern(dividend, jig),
      divisor: pattern(divisor),
    }
    else => fail Mistake.bad_search
  }
}

fn choice(words: [Str]) -> Choice {
  match words {
    [number] => :listed(number.to_u64() else fail Mistake.bad_choice)
    [dividend, divisor] | [dividend, "/", divisor] =>
      :typed(Division { dividend: operand(dividend), divisor: operand(divisor) })
    else => fail Mistake.bad_choice
  }
}

fn cell(word: Str) -> Cell { Cell.parse(word) else fail Mistake.bad_cell }

fn pattern(word: Str) -> Pattern { Pattern.parse(word) else fail Mistake.bad_pattern }

// Only a lone ? stands for the jig's digits, so that ?? can still search every dividend.
fn dividend_pattern(word: Str, jig: Jig?) -> Pattern {
  if word == "?" and jig is some(digits) { pattern(jigs.name(digits)) } else { pattern(word) }
}

fn operand(word: Str) -> Operand {
  if word.size != 6 { fail Mistake.bad_operand }
  Operand.of(word.parse_digits(16) else fail Mistake.bad_operand) else fail Mistake.bad_operand
}
