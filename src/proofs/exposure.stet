// Why every blank can be exposed in a hard game too.
part of game

// Whatever the jig, a tester who has a test left can make any blank fail on the bench, and fix it
// with no probe. Nothing calls this. It's proved to return true.
pub fn no_jig_hides_a_blank(start: Game, blank: Suspect) -> Bool {
  proved require start.tests_left() > 0 and start.chip.is_blank(blank)
  claim succeeds and result

  var game = copy start
  if game.jig() is not none { game.unjig() }
  proof suspects.can_be_exposed(blank)
  outcome = game.bench_test(suspects.witness(blank))
  not outcome.has_passed() and game.fix(blank)
}
