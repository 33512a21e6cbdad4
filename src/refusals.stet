// Every reason for which the game refuses a line. Whichever module finds one fails with it, and
// `Session.respond` turns it into the reply. A refused line costs nothing.
import ./cells { Cell }

pub type Refusal =
  // The line isn't a move.
  | unknown_command
  | extra_words
  | bad_search
  | bad_fix
  | bad_choice
  | bad_cell
  | bad_operand
  | bad_pattern
  // The free tools have nothing that fits.
  | wrong_column
  | not_listed
  // The rules don't allow the move.
  | out_of_tests
  | misfit
  | not_hard
  | already_off
  | no_such_failure
  | not_a_suspect(Cell)
  | no_evidence
  | not_blank
  | nothing_to_fix
  | unprobed(number: Int)  // It's the test's number in the log.
  | last_day

pub table reply(refusal: Refusal) -> Text {
  :unknown_command     => "That isn't a command. Type help for the list.\n"
  :extra_words         => "That command takes nothing after it.\n"
  :bad_search          => "Search for one cell, with up to two patterns, as in: search B8+30 A3 BFF\n"
  :bad_fix             => "Name one cell, as in: fix B8+30\n"
  :bad_choice          => "Give a search result's number, or two operands such as 800BF6 BFFFFC.\n"
  :bad_cell            => "A cell is a column (80, 88, 90 ... F8) and a signed row, such as B8+30.\n"
  :bad_operand         => "An operand is six hex digits, from 800000 to FFFFFF.\n"
  :bad_pattern         => "A pattern is up to six hex digits or ?s, and begins with 8 to F or a ?.\n"
  :wrong_column        => "No divisor that fits that pattern is in that cell's column.\n"
  :not_listed          => "The last search's list has no division with that number.\n"
  :out_of_tests        => "The bench is booked for the rest of the day.\n"
  :misfit              => "That dividend doesn't fit the jig.\n"
  :not_hard            => "That's only in a hard game.\n"
  :already_off         => "The jig is already off.\n"
  :no_such_failure     => "The log has no failed test with that number.\n"
  :not_a_suspect(cell) => "{cell.name()} isn't a suspect.\n"
  :no_evidence         => "The fab wants evidence: a failed bench test that crossed that cell.\n"
  :not_blank           => "You already know that cell isn't blank.\n"
  :nothing_to_fix      => "Name one cell, as in: fix B8+30\n"
  :unprobed(number)    => "Test {number} isn't probed. Type probe {number} first, or name one cell.\n"
  :last_day            => "This is the last day. Type ship.\n"
}
