// What the tester knows about each suspect. It's worked out only from what the tester has seen.
import ./cells { Column }
import ./divider { Division }
import ./suspects { Suspect }

pub type Status =
  | untested
  | implicated  // A test that failed crossed it.
  | clear
  | fixed  // It was blank.

pub type Notebook { statuses: [Status; suspects.count] }

pub fn Notebook.new() -> Notebook { Notebook { statuses: [Status.untested; suspects.count] } }

pub fn Notebook.status(self, suspect: Suspect) -> Status { @statuses[suspect] }

pub fn Notebook.may_be_blank(self, suspect: Suspect) -> Bool {
  @status(suspect) is :untested | :implicated
}

pub fn Notebook.is_settled(self, column: Column) -> Bool {
  not suspects.in_column(column).any(suspect => @may_be_blank(suspect))
}

// The suspects that a bench test of this division would tell us something about.
pub fn Notebook.open_on_path(self, division: Division) -> List<Suspect> {
  suspects.crossed_by(division).filter(suspect => @may_be_blank(suspect))
}

pub fn Notebook.fixed_count(self) -> Int { @statuses.count(status => status is :fixed) }

// A blank always spoils a division that crosses it, so a pass clears every suspect on its path.
pub fn Notebook.record_test(edit self, crossed: [Suspect], has_passed: Bool) {
  for suspect in crossed {
    if @may_be_blank(suspect) {
      @statuses[suspect] = if has_passed { :clear } else { :implicated }
    }
  }
}

// A column has one blank at most, so finding it clears the rest.
pub fn Notebook.record_fix(edit self, suspect: Suspect, was_blank: Bool) {
  if was_blank {
    for other in suspects.in_column(suspects.cell(suspect).column) { @statuses[other] = :clear }
  }

  @statuses[suspect] = if was_blank { :fixed } else { :clear }
}
