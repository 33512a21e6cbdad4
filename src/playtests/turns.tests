// The generated moves that the playtests make.
import /src/divider { Division }
import /src/game { faults_in }
import /src/jigs
import /src/session { Session, game_in }
import /src/suspects { Suspect }
import /src/words
import ./helpers { fails_in_80, fails_in_88 }

pub type Kind =
  | look_for
  | follow
  | test_listed
  | test_witness
  | test_on_jig  // The witness, with the day's two digits in place of its first two.
  | test_blank
  | test_crowded
  | fix_suspect
  | fix_blank
  | fix_crossed  // A suspect that was listed by a failure that isn't mended.
  | fix_alone
  | probe  // Any test in the log, or a number just off either end.
  | unjig
  | log
  | next
  | other

// The fields after `kind` are for whichever kind needs them.
pub data Turn { kind: Kind, which: u8, suspect: Suspect, division: Division, text: Text }

// A test names the kinds that it's about, and every turn becomes one of those, so that they come
// often enough to meet. Narrowing the type with a `where` gives games that seldom get far.
pub fn Turn.kind_among(self, kinds: [Kind]) -> Kind { kinds[Int(@kind) % kinds.size] }

// Most of these cross several suspects, in the columns where seed 7 has its blanks.
const crowded = [
  "test B4D1BB 87FFA8",
  fails_in_80,
  "test 9D02C5 87F830",
  "test BA0668 87E167",
  "test C02FF7 8FFFFE",
  "test EFFFF3 8FFFFC",
  fails_in_88,
  "test D74BB5 97FFCB",
  "test 852E17 C7FD17",
  "test F1181C EFD6D8",
  "test B43300 EFD8FF",
  "test F4A28D EF6BD0",
]

// What to type for this turn, at this point in the game.
pub fn Turn.line(self, kinds: [Kind], played: Session) -> Text {
  (game, which) = (game_in(played), Int(@which))
  fault = faults_in(game)[which % 5]
  witness = suspects.witness(@suspect)
  match @kind_among(kinds) {
    :look_for => "search {name_of(@suspect)}"
    :follow => "trace {words.operands(@division)}"
    :test_listed => "test {which % 3}"
    :test_witness => "test {words.operands(witness)}"
    :test_on_jig => {
      schedule = game.schedule else return "test {words.operands(witness)}"
      "test {jigs.name(schedule.on_day(game.day))}{words.operands(witness)[2..]}"
    }
    :test_blank => "test {words.operands(fault.witness)}"
    :test_crowded => crowded[which % crowded.size]
    :fix_suspect => "fix {name_of(@suspect)}"
    :fix_blank => "fix {name_of(fault.suspect)}"
    :fix_crossed => {
      failures = game.log().filter(test => not test.has_passed)
      unmended = failures.filter(test => not game.notebook.is_settled(test.division.column()))
      crossed = unmended.flat_map(test => test.crossed)
      if crossed.is_empty() { "" } else { "fix {name_of(crossed[which % crossed.size])}" }
    }
    :fix_alone => "fix"
    :probe => "probe {which % (game.log().size + 2)}"
    :unjig => "unjig"
    :log => "log"
    :next => "next"
    :other => @text
  }
}

fn name_of(suspect: Suspect) -> Text { suspects.cell(suspect).name() }

// The lines for turns of any kind, if they're played one after another from this start.
pub fn lines_for(turns: [Turn], start: Session) -> List<Text> {
  var played = copy start, lines = List<Text>()
  for turn in turns {
    line = turn.line(Kind.all, played)
    if not played.has_shipped { _ = played.respond(line) }
    lines.push(line)
  }

  lines
}
