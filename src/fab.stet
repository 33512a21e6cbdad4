// The fab's tips. The fab is shown the chip each morning, and gives away only what's in its tip.
import random
import ./cells { Column }
import ./chip { Chip }
import ./notebook { Notebook }
import ./suspects { Suspect }

const decoys_per_tip = 3

// Exactly one of the columns held a blank on the morning of that day.
pub data Tip { day: Int, columns: List<Column> }

pub type Fab {
  rng: random.Rng,
  tipped: List<Suspect> = [],  // These are blanks, so they're as secret as the chip.
  pub readonly tips: List<Tip> = [],
}

pub fn Fab.new(rng: random.Rng) -> Fab { Fab { rng } }

// Each morning's tip is about a blank that no tip has pointed to, while there's such a one left.
pub fn Fab.give_tip(edit self, day: Int, secret: Chip, notes: Notebook) {
  proved require every tip in @tips { tip.day < day }
  proved require every suspect: Suspect {
    notes.may_be_blank(suspect) or not secret.is_blank(suspect)
  }

  claim @has_true_tip(day, secret, notes) and every tip in @tips { tip.day <= day }
  claim @tips.size <= old @tips.size + 1 and @tips.first_items(old @tips.size) == old @tips

  blanks = secret.blanks()
  fresh = blanks.filter(blank => not @tipped.has(blank))
  blank = @rng.choice(if fresh.is_empty() { blanks } else { fresh }) else return

  // A column that the tester has settled would fool nobody.
  var decoys = List<Column>()
  for column in 0..cells.column_count {
    invariant every decoy in decoys { secret.is_sound_in(decoy) and not notes.is_settled(decoy) }

    invariant decoys.size == decoys_below(column, secret, notes)

    is_sound = not suspects.in_column(column).any(suspect => blanks.has(suspect))
    prove every suspect in suspects.in_column(column) {
      if secret.is_blank(suspect) { not secret.is_sound_in(column) }
    }

    prove is_sound == secret.is_sound_in(column)
    if is_sound and not notes.is_settled(column) { decoys.push(column) }
  }

  var columns = @rng.sample(decoys, decoys_per_tip)
  prove columns.count(column => not secret.is_sound_in(column)) == 0
  prove secret.is_blank(blank)
  prove not notes.is_settled(suspects.cell(blank).column)
  columns.push(suspects.cell(blank).column)
  prove columns.count(column => not secret.is_sound_in(column)) == 1
  prove hides_its_blank(secret, notes, Tip { day, columns: columns.sorted() })
  @tipped.push(blank)
  @tips.push(Tip { day, columns: columns.sorted() })
}

// The day has a tip unless every blank is fixed, and just one of that tip's columns has a blank.
pub spec fn Fab.has_true_tip(self, day: Int, secret: Chip, notes: Notebook) -> Bool {
  (any tip in @tips { tip.day == day }) == (any fault in secret.faults { not fault.is_fixed })
    and every tip in @tips {
      tip.day != day or (is_true_of(secret, tip) and hides_its_blank(secret, notes, tip))
    }
}

// The columns are in order, so that a column's place doesn't give it away.
spec fn is_true_of(secret: Chip, tip: Tip) -> Bool {
  tip.columns.size <= 4
    and tip.columns.is_sorted()
    and tip.columns.count(column => not secret.is_sound_in(column)) == 1
}

// None of its columns can be ruled out already, and it's only short if the decoys have run out.
spec fn hides_its_blank(secret: Chip, notes: Notebook, tip: Tip) -> Bool {
  (every column in tip.columns { not notes.is_settled(column) })
    and tip.columns.size == min(4, 1 + decoys_below(cells.column_count, secret, notes))
}

spec fn decoys_below(end: Int, secret: Chip, notes: Notebook) -> Int {
  require 0 <= end <= cells.column_count

  range_list(0, end).count(column => secret.is_sound_in(column) and not notes.is_settled(column))
}
