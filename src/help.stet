// What `help` prints in each kind of game.
//
// help.txt has both texts, with a margin of two columns that isn't printed. An O there marks a line
// that's only for an ordinary game, and an H one that's only for a hard game.

const marked: Str = embed "help.txt"

pub const ordinary: Text = lines_for("O")
pub const hard: Text = lines_for("H")

// This only runs in the build, so a line that strays into the margin is a compile error.
fn lines_for(kind: Str) -> Text {
  var text = ""
  for line in marked.lines() {
    margin = line.first_bytes(2)
    mark = margin.trim_end()
    if mark is not "" | "O" | "H" { panic("a line of help.txt has text in its margin") }
    if mark == "" or mark == kind { text.add("{line[margin.size..]}\n") }
  }

  text
}
