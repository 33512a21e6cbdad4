import ./chip { Fault }
import ./samples { harmless }

// This lets the playtests aim at a blank without the cost of shipping the chip.
pub fn faults_in(game: Game) -> [Fault] { game.chip.faults }

test "each day has three tests, and unused ones aren't kept" {
  var game = Game(1)
  game.next_day()
  for _ in 0..3 { expect game.bench_test(harmless).has_passed() }
  expect game.bench_test(harmless) fails :out_of_tests
  for _ in 0..3 { game.next_day() }
  expect game.day == 5 and game.tests_left() == 3
  expect game.next_day() fails :last_day
}

test "a blank can be fixed once a test has failed on it, and only once" (seed: u64) {
  var game = Game(seed)
  fault = copy game.chip.faults[0]
  expect game.fix(fault.suspect) fails :no_evidence
  failure = game.bench_test(fault.witness)
  expect not failure.has_passed() and failure.crossed.has(fault.suspect)
  expect game.fix(fault.suspect)
  expect game.notebook.is_settled(fault.witness.column())
  expect game.bench_test(fault.witness).has_passed()
  expect game.fix(fault.suspect) fails :not_blank
  expect game.notebook.fixed_count() == 1 and game.fixes == 1
}

test "a pass clears the suspects that it crossed, and no others" (seed: u64, checked: Suspect) {
  var game = Game(seed)
  outcome = game.bench_test(suspects.witness(checked))
  expect outcome.crossed.has(checked)
  for suspect in suspects.all {
    expect game.notebook.status(suspect)
      == if not outcome.crossed.has(suspect) {
        :untested
      } else if outcome.has_passed() {
        :clear
      } else {
        :implicated
      }
  }
}

// Checking a suspect tests its witness, and then tries to fix some of what that crossed.
type Action =
  | check_suspect(Suspect, to_fix: u8)
  | check_fault(u8, to_fix: u8)
  | divide(Division)
  | rest

fn Game.test_and_fix(edit self, division: Division, to_fix: u8) {
  outcome = @bench_test(division) catch _ { return }
  for at, suspect in outcome.crossed {
    if ((to_fix >> (at % 8)) & 1) == 1 {
      _ = @fix(suspect) catch _ { false }
    }
  }
}

fn Game.act(edit self, action: Action) {
  match action {
    :check_suspect(suspect, to_fix) => @test_and_fix(suspects.witness(suspect), to_fix)
    :check_fault(which, to_fix) => @test_and_fix(@chip.faults[which % 5].witness, to_fix)
    :divide(division) => @test_and_fix(division, 0)
    :rest => @next_day() catch :last_day {}
  }
}

test "the notebook never misleads" (seed: u64, actions: List<Action>) {
  var game = Game(seed)
  for action in actions {
    game.act(action)
    for suspect in suspects.all {
      was_fixed = game.chip.faults.any(fault => fault.suspect == suspect and fault.is_fixed)
      expect (game.notebook.status(suspect) is :fixed) == was_fixed
      expect game.notebook.may_be_blank(suspect) or not game.chip.blanks().has(suspect)
    }
  }
}

test "each morning's tip names exactly one column with a blank" (seed: u64, actions: List<Action>) {
  var game = Game(seed), day = 0
  for action in actions + [:rest] {
    if game.day != day and not game.chip.blanks().is_empty() {
      tip = game.tips()[game.tips().size - 1]
      expect tip.day == game.day and tip.columns.is_sorted() and tip.columns.size <= 4
      expect game.chip.blanks().count(blank => tip.columns.has(suspects.cell(blank).column)) == 1
    }

    day = game.day
    game.act(action)
  }
}

test "five mornings' tips cover all five blanks" (seed: u64) {
  var game = Game(seed)
  while game.day < last_day { game.next_day() }
  expect game.tips().size == 5 and game.tips().all(tip => tip.columns.size == 4)
  for blank in game.chip.blanks() {
    expect game.tips().any(tip => tip.columns.has(suspects.cell(blank).column))
  }
}

test "a tip is about a new blank while there's one, among as many open decoys as it can have" (
  seed: u64,
  is_left_open: [Bool; cells.column_count],
  days: [List<Action>; 4],
) {
  // Fifteen tests would seldom settle so many columns that the decoys run short.
  var game = Game(seed)
  for suspect in suspects.all {
    column = suspects.cell(suspect).column
    if not is_left_open[column] and not game.blank_columns().has(column) {
      game.notebook.record_test([suspect], true)
    }
  }

  var named = Set.of(game.tips()[0].columns.filter(column => game.blank_columns().has(column)))
  for actions in days {
    for action in actions {
      if action is not :rest { game.act(action) }
    }

    game.next_day()
    blanks = game.blank_columns()
    if blanks.is_empty() { return }
    columns = game.tips()[game.day - 1].columns
    open = Set.of(
      suspects.all
        .filter(suspect => game.notebook.may_be_blank(suspect))
        .map(suspect => suspects.cell(suspect).column)
    )
    expect Set.of(columns).size == min(4, open.size - blanks.size + 1)
    expect columns.all(column => open.has(column))
    [told] = columns.filter(column => blanks.has(column)) else panic("a tip has one blank")
    expect not named.has(told) or blanks.all(blank => named.has(blank))
    named.add(told)
  }
}

fn Game.blank_columns(self) -> List<Column> {
  @chip.blanks().map(blank => suspects.cell(blank).column)
}

test "shipping counts the fixes that were made, and the days to spare" {
  var game = Game(1)
  game.next_day()
  fault = copy game.chip.faults[2]
  _ = game.bench_test(fault.witness)
  expect game.fix(fault.suspect)
  ending = game.ship(1)
  expect ending.days_early == 3 and ending.fixes == 1 and ending.missed() == 4
}
