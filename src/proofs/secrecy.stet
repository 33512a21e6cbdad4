// The player learns where the blanks are only from the chip and the fab.
//
// The game never calls these functions. Each pub one does the same thing in two sessions that have
// different chips, and is proved to return true when the two look alike.
part of session

// All that the player has been shown of a game.
fn look_alike(first: Game, second: Game) -> Bool {
  first.notebook == second.notebook
    and first.tips() == second.tips()
    and first.schedule == second.schedule
    and first.log() == second.log()
    and first.day == second.day
    and first.tests_today == second.tests_today
    and first.fixes == second.fixes
    and first.unjigged_days == second.unjigged_days
    and first.has_same_probes(second)
}

// A line that neither asks the chip or the fab nor removes the jig gets the same reply and prompt,
// leaves the game alone, and saves nothing about the chip for a later reply. The seed differs too,
// since the chip could be made again from that.
pub fn free_line_tells_nothing(start: Session, other: Game, seed: u64, line: Str) -> ProofOnly<Bool>
    fails nothing {
  claim result

  if start.has_shipped or not look_alike(start.game, other) { return proof_only(true) }
  if (moves.parse(line) catch _ { none }) is some(move)
      and (start.asks_chip_or_fab(move) or start.removes_jig(move)) {
    return proof_only(true)
  }

  var first = copy start, second = Session { ..start, game: other, seed }
  prove first.game.jig() == second.game.jig()
  proof {
    game.evidence_alone_decides(start.game, other)
    unfold Session.respond
    unfold Session.play
    unfold Session.bench
    unfold Session.fix
  }

  // Each game keeps its own answers, but no free move reads those that haven't been probed.
  prove start.game.why_no_blank_is_evident() == other.why_no_blank_is_evident()
  prove every number: u64 {
    start.game.find_failure(number) == other.find_failure(number)
  }

  prove identical(start.game.log(), other.log())
  is_same_reply = first.respond(line) == second.respond(line)
  prove identical(first.game, start.game)
  prove identical(second.game, other)
  prove is_same_reply
  prove identical(second, Session { ..first, game: other, seed })
  proof_only(
    is_same_reply
      and first.prompt() == second.prompt()
      and identical(first.game, start.game)
      and identical(second, Session { ..first, game: other, seed })
  )
}

pub fn removing_the_jig_tells_nothing(start: Session, other: Game, seed: u64) -> ProofOnly<Bool> {
  claim if succeeds { result }

  if start.has_shipped or not look_alike(start.game, other) { return proof_only(true) }
  var first = copy start, second = Session { ..start, game: other, seed }
  proof { unfold Session.play }
  is_same_reply = first.play(:unjig) == second.play(:unjig) and first.prompt() == second.prompt()
  proof_only(
    is_same_reply
      and look_alike(first.game, second.game)
      and identical(second, Session { ..first, game: second.game, seed })
  )
}

// If a hard game's test passes on both chips, or fails on both, it gets the same reply. The games
// still look alike afterward, so no later free line can tell them apart either.
pub fn unprobed_test_tells_only_whether_it_passed(
  start: Session,
  other: Game,
  seed: u64,
  choice: moves.Choice,
) -> ProofOnly<Bool> {
  claim if succeeds { result }

  if start.has_shipped or not start.game.is_hard() or not look_alike(start.game, other) {
    return proof_only(true)
  }

  var first = copy start, second = Session { ..start, game: other, seed }
  proof {
    unfold Session.play
    unfold Session.bench
  }

  is_same_reply =
    first.play(:bench(choice)) == second.play(:bench(choice)) and first.prompt() == second.prompt()
  at = start.game.log().size
  if first.game.log()[at].has_passed != second.game.log()[at].has_passed { return proof_only(true) }
  proof_only(
    is_same_reply
      and look_alike(first.game, second.game)
      and identical(second, Session { ..first, game: second.game, seed })
  )
}

// `fix` alone is no way around a probe: granted or not, it gets the same reply on both chips.
pub fn fix_alone_tells_nothing(start: Session, other: Game, seed: u64) -> ProofOnly<Bool> {
  claim succeeds and result

  if start.has_shipped or not start.game.is_hard() or not look_alike(start.game, other) {
    return proof_only(true)
  }

  var first = copy start, second = Session { ..start, game: other, seed }
  proof {
    game.evidence_alone_decides(start.game, other)
    unfold Session.play
    unfold Session.fix
  }

  first_reply = first.play(:fix(none)) catch refusal { refusals.reply(refusal) }
  second_reply = second.play(:fix(none)) catch refusal { refusals.reply(refusal) }
  is_same_reply = first_reply == second_reply and first.prompt() == second.prompt()

  // Both fixed the same blank, or neither did.
  prove first.game.notebook == second.game.notebook and first.game.fixes == second.game.fixes
  proof_only(
    is_same_reply
      and look_alike(first.game, second.game)
      and identical(second, Session { ..first, game: second.game, seed })
  )
}

pub fn looking_ahead_tells_nothing(
  start: Session,
  other: Game,
  seed: u64,
  lines: [Text],
) -> ProofOnly<Bool> fails nothing {
  claim if start.game.jig() == other.jig() and start.game.later_jigs() == other.later_jigs() {
    result
  }

  var first = copy start, second = Session { ..start, game: other, seed }
  first.look_ahead(lines)
  second.look_ahead(lines)
  proof_only(
    identical(first.game, start.game) and identical(second, Session { ..first, game: other, seed })
  )
}
