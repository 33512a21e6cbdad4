// The player learns where the blanks are only from the chip and the fab.
//
// Nothing calls these functions. Each does the same thing in two sessions that have different
// chips, and is proved to return true.
part of session

// All that the player has been shown of a game.
fn look_alike(first: Game, second: Game) -> Bool {
  first.notebook == second.notebook
    and first.tips() == second.tips()
    and first.schedule == second.schedule
    and first.log() == second.log()
    and first.day == second.day
    and first.tests_today == second.tests_today
    and first.fixes == second.fixes
    and first.unjigged_days == second.unjigged_days
    and first.has_same_probes(second)
}

fn Session.may_test(self, division: Division) -> Bool {
  if @game.jig() is some(jig) and division.dividend / 0x1_0000 != jig { return false }
  @game.tests_left() > 0
}

// These are the only moves that may tell: a test, a first probe, a fix or a new day that's granted,
// and shipping.
fn Session.asks_chip_or_fab(self, move: Move) -> Bool {
  match move {
    :bench(:typed(division)) => @may_test(division)
    :bench(:listed(number)) =>
      1 <= number <= @desk.listed.size and @may_test(@desk.listed[Int(number) - 1])
    :fix(none) => @game.evident_blank() is not none
    :fix(some(cell)) =>
      suspects.at(cell) is some(suspect) and @game.notebook.status(suspect) is :implicated
    :probe(number) =>
      @game.is_hard() and @game.find_failure(number) is some(at) and not @game.probed.has(at)
    :next => @game.day < game.last_day
    :ship => true
    else => false
  }
}

fn Session.removes_jig(self, move: Move) -> Bool {
  move is :unjig and @game.tests_left() > 0 and @game.jig() is not none
}

// Any other line gets the same reply and prompt, leaves the game alone, and saves nothing about the
// chip for a later reply. The seed differs too, since the chip could be made again from that.
pub fn free_line_tells_nothing(start: Session, other: Game, seed: u64, line: Str) -> ProofOnly<Bool>
    fails nothing {
  claim result

  if start.has_shipped or not look_alike(start.game, other) { return proof_only(true) }
  if (moves.parse(line) catch _ { none }) is some(move)
      and (start.asks_chip_or_fab(move) or start.removes_jig(move)) {
    return proof_only(true)
  }

  var first = copy start, second = Session { ..start, game: other, seed }
  prove first.game.jig() == second.game.jig()
  proof {
    game.evidence_alone_decides(start.game, other)
    unfold Session.respond
    unfold Session.play
    unfold Session.bench
    unfold Session.fix
  }

  is_same_reply = first.respond(line) == second.respond(line)
  prove identical(first.game, start.game)
  prove identical(second.game, other)
  prove is_same_reply
  prove identical(second, Session { ..first, game: other, seed })
  proof_only(
    is_same_reply
      and first.prompt() == second.prompt()
      and identical(first.game, start.game)
      and identical(second, Session { ..first, game: other, seed })
  )
}

pub fn removing_the_jig_tells_nothing(start: Session, other: Game, seed: u64) -> ProofOnly<Bool> {
  claim if succeeds { result }

  if start.has_shipped or not look_alike(start.game, other) { return proof_only(true) }
  var first = copy start, second = Session { ..start, game: other, seed }
  proof { unfold Session.play }
  is_same_reply = first.play(:unjig) == second.play(:unjig) and first.prompt() == second.prompt()
  proof_only(
    is_same_reply
      and look_alike(first.game, second.game)
      and identical(second, Session { ..first, game: second.game, seed })
  )
}

// If a hard game's test passes on both chips, or fails on both, it gets the same reply. The games
// still look alike afterward, so no later free line can tell them apart either.
pub fn unprobed_test_tells_only_whether_it_passed(
  start: Session,
  other: Game,
  seed: u64,
  choice: moves.Choice,
) -> ProofOnly<Bool> {
  claim if succeeds { result }

  if start.has_shipped or not start.game.is_hard() or not look_alike(start.game, other) {
    return proof_only(true)
  }

  var first = copy start, second = Session { ..start, game: other, seed }
  proof {
    unfold Session.play
    unfold Session.bench
  }

  is_same_reply =
    first.play(:bench(choice)) == second.play(:bench(choice)) and first.prompt() == second.prompt()
  at = start.game.log().size
  if first.game.log()[at].has_passed != second.game.log()[at].has_passed { return proof_only(true) }
  proof_only(
    is_same_reply
      and look_alike(first.game, second.game)
      and identical(second, Session { ..first, game: second.game, seed })
  )
}

// `fix` alone is no way around a probe: granted or not, it gets the same reply on both chips.
pub fn fix_alone_tells_nothing(start: Session, other: Game, seed: u64) -> ProofOnly<Bool> {
  claim succeeds and result

  if start.has_shipped or not start.game.is_hard() or not look_alike(start.game, other) {
    return proof_only(true)
  }

  var first = copy start, second = Session { ..start, game: other, seed }
  proof {
    game.evidence_alone_decides(start.game, other)
    unfold Session.play
    unfold Session.fix
  }

  first_reply = first.play(:fix(none)) catch refusal { refusals.reply(refusal) }
  second_reply = second.play(:fix(none)) catch refusal { refusals.reply(refusal) }
  is_same_reply = first_reply == second_reply and first.prompt() == second.prompt()
  proof_only(
    is_same_reply
      and look_alike(first.game, second.game)
      and identical(second, Session { ..first, game: second.game, seed })
  )
}

pub fn looking_ahead_tells_nothing(
  start: Session,
  other: Game,
  seed: u64,
  lines: [Text],
) -> ProofOnly<Bool> fails nothing {
  claim if start.game.jig() == other.jig() and start.game.later_jigs() == other.later_jigs() {
    result
  }

  var first = copy start, second = Session { ..start, game: other, seed }
  first.look_ahead(lines)
  second.look_ahead(lines)
  proof_only(
    identical(first.game, start.game) and identical(second, Session { ..first, game: other, seed })
  )
}

// A move that tells has its price: a test, a probe's or a fix's bill, a day or the end of the game.
// Taking off the jig has its bill too. No other move costs anything.
spec fn Session.has_paid_for(self, move: Move, before: Session) -> Bool {
  is_granted = before.asks_chip_or_fab(move)
  is_new_day = is_granted and move is :next
  tests_used = before.game.tests_today + Int(is_granted and move is :bench(_))
  is_probe_billed = if is_granted and move is :probe(some(number)) {
    @game.probed == before.game.probed + [number - 1]
  } else {
    @game.probed == before.game.probed
  }

  @game.tests_today == (if is_new_day { 0 } else { tests_used })
    and @game.fixes == before.game.fixes + Int(is_granted and move is :fix(_))
    and @game.day == before.game.day + Int(is_new_day)
    and is_probe_billed
    and @game.unjigged_days
      == before.game.unjigged_days + (if before.removes_jig(move) { [@game.day] } else { [] })
    and @has_shipped == (move is :ship)
}
