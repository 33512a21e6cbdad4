// What the tester knows about each suspect. It's worked out only from what the tester has seen.
import ./cells { Column }
import ./divider { Division }
import ./suspects { Suspect }

pub type Status =
  | untested
  | implicated  // A test that failed crossed it.
  | clear
  | fixed  // It was blank.

pub type Notebook { statuses: [Status; suspects.count] }

pub fn Notebook.new() -> Notebook {
  claim every suspect: Suspect { result.status(suspect) is :untested }

  Notebook { statuses: [Status.untested; suspects.count] }
}

pub fn Notebook.status(self, suspect: Suspect) -> Status { @statuses[suspect] }

pub fn Notebook.may_be_blank(self, suspect: Suspect) -> Bool {
  @status(suspect) is :untested | :implicated
}

pub fn Notebook.is_settled(self, column: Column) -> Bool {
  not suspects.in_column(column).any(suspect => @may_be_blank(suspect))
}

// The suspects that a bench test of this division would tell us something about.
pub fn Notebook.open_on_path(self, division: Division) -> List<Suspect> {
  claim every suspect: Suspect {
    result.has(suspect) == (division.crosses(suspects.cell(suspect)) and @may_be_blank(suspect))
  }

  suspects.crossed_by(division).filter(suspect => @may_be_blank(suspect))
}

pub fn Notebook.fixed_count(self) -> Int { @statuses.count(status => status is :fixed) }

pub spec fn Notebook.status_after_test(
  self,
  suspect: Suspect,
  is_crossed: Bool,
  has_passed: Bool,
) -> Status {
  if not is_crossed or not @may_be_blank(suspect) { return @status(suspect) }
  if has_passed { :clear } else { :implicated }
}

// A blank always spoils a division that crosses it, so a pass clears every suspect on its path.
pub fn Notebook.record_test(edit self, crossed: [Suspect], has_passed: Bool) {
  claim every suspect: Suspect {
    @status(suspect) == (old self).status_after_test(suspect, crossed.has(suspect), has_passed)
  }

  for suspect in crossed {
    if @may_be_blank(suspect) {
      @statuses[suspect] = if has_passed { :clear } else { :implicated }
    }
  }
}

// A column has one blank at most, so finding it clears the rest.
pub fn Notebook.record_fix(edit self, suspect: Suspect, was_blank: Bool) {
  claim @status(suspect) == if was_blank { :fixed } else { :clear }
  claim every other: Suspect {
    is_cleared = was_blank and suspects.cell(other).column == suspects.cell(suspect).column
    other == suspect or @status(other) == if is_cleared { :clear } else { (old self).status(other) }
  }

  if was_blank {
    neighbors = suspects.in_column(suspects.cell(suspect).column)
    for at, neighbor in neighbors {
      invariant every other: Suspect {
        @status(other) == if neighbors[..at].has(other) { :clear } else { (old self).status(other) }
      }

      @statuses[neighbor] = :clear
    }
  }

  @statuses[suspect] = if was_blank { :fixed } else { :clear }
}
