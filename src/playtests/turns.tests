// Generated moves.
import /src/divider { Division }
import /src/suspects { Suspect }
import /src/words

pub type Typed =
  | look_for(Suspect)
  | pick(u8)
  | test_witness(Suspect)
  | follow(Division)
  | fix(Suspect)
  | fix_alone
  | probe(u8)
  | unjig
  | log
  | next
  | other(Text)

pub fn Typed.line(self) -> Text {
  match self {
    :look_for(suspect) => "search {suspects.cell(suspect).name()}"
    :pick(number) => "test {number % 3}"
    :test_witness(suspect) => "test {words.operands(suspects.witness(suspect))}"
    :follow(division) => "trace {words.operands(division)}"
    :fix(suspect) => "fix {suspects.cell(suspect).name()}"
    :fix_alone => "fix"
    :probe(number) => "probe {number % 3}"
    :unjig => "unjig"
    :log => "log"
    :next => "next"
    :other(text) => text
  }
}
