// The player learns where the blanks are only from the chip and the fab.
//
// Nothing calls these functions. Each does the same thing in two sessions that have different
// chips, and is proved to return true.
part of session

// All that the player has been shown of a game.
fn look_alike(first: Game, second: Game) -> Bool {
  first.notebook == second.notebook
    and first.tips == second.tips
    and first.schedule == second.schedule
    and first.log == second.log
    and first.day == second.day
    and first.tests_today == second.tests_today
    and first.fixes == second.fixes
    and first.unjigged_days == second.unjigged_days
    and first.probed == second.probed
}

// These are the only moves that may tell: a test, a fix or a new day that's granted, and shipping.
fn Session.asks_chip_or_fab(self, move: Move) -> Bool {
  match move {
    :bench(:typed(_)) => @game.tests_left() > 0
    :bench(:listed(number)) => @game.tests_left() > 0 and 1 <= number <= @desk.listed.size
    :fix(cell) =>
      suspects.at(cell) is some(suspect) and @game.notebook.status(suspect) is :implicated
    :next => @game.day < game.last_day
    :ship => true
    else => false
  }
}

// Any other line gets the same reply and prompt, leaves the game alone, and saves nothing about the
// chip for a later reply. The seed differs too, since the chip could be made again from that.
pub fn free_line_tells_nothing(start: Session, other: Game, seed: u64, line: Str) -> ProofOnly<Bool>
    fails nothing {
  claim result

  if start.has_shipped or not look_alike(start.game, other) { return proof_only(true) }
  if (moves.parse(line, start.game.jig()) catch _ { none }) is some(move)
      and start.asks_chip_or_fab(move) {
    return proof_only(true)
  }

  var first = copy start, second = Session { ..start, game: other, seed }
  proof {
    unfold Session.respond
    unfold Session.play
    unfold Session.fix
  }

  is_same_reply = first.respond(line) == second.respond(line) and first.prompt() == second.prompt()
  proof_only(
    is_same_reply
      and identical(first.game, start.game)
      and identical(second, Session { ..first, game: other, seed })
  )
}

pub fn looking_ahead_tells_nothing(
  start: Session,
  other: Game,
  seed: u64,
  lines: [Text],
) -> ProofOnly<Bool> fails nothing {
  claim result

  var first = copy start, second = Session { ..start, game: other, seed }
  first.look_ahead(lines)
  second.look_ahead(lines)
  proof_only(
    identical(first.game, start.game) and identical(second, Session { ..first, game: other, seed })
  )
}

// A move that tells has its price: a test, a fix's bill, a day or the end of the game. No other
// move costs anything.
spec fn Session.has_paid_for(self, move: Move, before: Session) -> Bool {
  is_granted = before.asks_chip_or_fab(move)
  is_new_day = is_granted and move is :next
  tests_used = before.game.tests_today + Int(is_granted and move is :bench(_))
  @game.tests_today == (if is_new_day { 0 } else { tests_used })
    and @game.fixes == before.game.fixes + Int(is_granted and move is :fix(_))
    and @game.day == before.game.day + Int(is_new_day)
    and @has_shipped == (move is :ship)
}
