// Which moves may tell the player something, and what each move costs. `respond` and `play` claim
// `has_paid_for`. Only claims and proofs use these, and the moves themselves never do.
part of session

// A move that tells has its price: a test, a probe's or a fix's bill, a day or the end of the game.
// Taking off the jig has its bill too. No other move costs anything.
spec fn Session.has_paid_for(self, move: Move, before: Session) -> Bool {
  is_granted = before.asks_chip_or_fab(move)
  is_new_day = is_granted and move is :next
  tests_used = before.game.tests_today + Int(is_granted and move is :bench(_))
  is_probe_billed = if is_granted and move is :probe(some(number)) {
    @game.probed == before.game.probed + [number - 1]
  } else {
    @game.probed == before.game.probed
  }

  @game.tests_today == (if is_new_day { 0 } else { tests_used })
    and @game.fixes == before.game.fixes + Int(is_granted and move is :fix(_))
    and @game.day == before.game.day + Int(is_new_day)
    and is_probe_billed
    and @game.unjigged_days
      == before.game.unjigged_days + (if before.removes_jig(move) { [@game.day] } else { [] })
    and @has_shipped == (move is :ship)
}

fn Session.may_test(self, division: Division) -> Bool {
  if @game.jig() is some(jig) and division.dividend / 0x1_0000 != jig { return false }
  @game.tests_left() > 0
}

// These are the only moves that may tell: a test, a first probe, a fix or a new day that's granted,
// and shipping.
fn Session.asks_chip_or_fab(self, move: Move) -> Bool {
  match move {
    :bench(:typed(division)) => @may_test(division)
    :bench(:listed(number)) =>
      1 <= number <= @desk.listed.size and @may_test(@desk.listed[Int(number) - 1])
    :fix(none) => @game.evident_blank() is not none
    :fix(some(cell)) =>
      suspects.at(cell) is some(suspect) and @game.notebook.status(suspect) is :implicated
    :probe(number) =>
      @game.is_hard() and @game.find_failure(number) is some(at) and not @game.probed.has(at)
    :next => @game.day < game.last_day
    :ship => true
    else => false
  }
}

fn Session.removes_jig(self, move: Move) -> Bool {
  move is :unjig and @game.tests_left() > 0 and @game.jig() is not none
}
