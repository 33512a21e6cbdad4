// What the player types.
import ./cells { Cell }
import ./divider { Division, Operand }
import ./query { Query }
import ./refusals { Refusal }
import ./search { Pattern }

// A division is either typed out, or picked by its number in the last search's list.
pub type Choice = typed(Division) | listed(u64)

pub type Move =
  | look_for(Query)
  | follow(Choice)
  | bench(Choice)
  | fix(Cell?)   // With no cell, the game works out which is meant.
  | probe(u64?)  // The game refuses one with no number, in words that depend on its kind.
  | unjig
  | board
  | map
  | log
  | next
  | ship
  | help

// Returns none for a line that has only spaces, or a comment after #.
pub fn parse(line: Str) -> Move? {
  lowered = line.cut('#').0.lower_ascii()
  words = lowered.words().list()
  command = try words.first()
  rest = words[1..]
  match command {
    "search" | "s" => :look_for(search_query(rest))
    "trace" | "r" => :follow(choice(rest))
    "test" | "t" => :bench(choice(rest))
    "fix" | "f" => match rest {
      [] => :fix(none)
      [name] => :fix(cell(name))
      else => fail Refusal.bad_fix
    }
    "probe" => :probe(if rest is [number] { number.to_u64() } else { none })
    "unjig" => alone(:unjig, rest)
    "board" | "b" => alone(:board, rest)
    "map" | "m" => alone(:map, rest)
    "log" | "l" => alone(:log, rest)
    "next" | "n" => alone(:next, rest)
    "ship" | "quit" => alone(:ship, rest)
    "help" | "h" | "?" => alone(:help, rest)
    else => fail Refusal.unknown_command
  }
}

fn alone(move: Move, rest: [Str]) -> Move {
  if not rest.is_empty() { fail Refusal.extra_words }
  move
}

fn search_query(words: [Str]) -> Query {
  match words {
    [name] => Query { cell: cell(name) }
    [name, dividend] => Query { cell: cell(name), dividend: dividend_pattern(dividend) }
    [name, dividend, divisor] => Query {
      cell: cell(name),
      dividend: dividend_pattern(dividend),
      divisor: pattern(divisor),
    }
    else => fail Refusal.bad_search
  }
}

fn choice(words: [Str]) -> Choice {
  match words {
    [number] => :listed(number.to_u64() else fail Refusal.bad_choice)
    [dividend, divisor] | [dividend, "/", divisor] =>
      :typed(Division { dividend: operand(dividend), divisor: operand(divisor) })
    else => fail Refusal.bad_choice
  }
}

fn cell(word: Str) -> Cell { Cell.parse(word) else fail Refusal.bad_cell }

fn pattern(word: Str) -> Pattern { Pattern.parse(word) else fail Refusal.bad_pattern }

fn dividend_pattern(word: Str) -> Pattern? {
  if query.leaves_it_to_the_jig(word) { none } else { pattern(word) }
}

fn operand(word: Str) -> Operand {
  if word.size != 6 { fail Refusal.bad_operand }
  Operand.of(word.parse_digits(16) else fail Refusal.bad_operand) else fail Refusal.bad_operand
}
