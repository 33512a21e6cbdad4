// What `fix` alone does and costs. Nothing calls these functions. Each is proved to return true.
part of session

// It has the same reply and effect as typing the evident blank. If there's none, it's refused
// and changes nothing.
pub fn fix_alone_is_like_typing_the_cell(start: Session) -> ProofOnly<Bool> {
  proved require not start.has_shipped
  claim succeeds and result

  var short = copy start, long = copy start
  proof {
    unfold Session.play
    unfold Session.fix
  }

  reply = short.play(:fix(none)) catch _ {
    return proof_only(start.game.evident_blank() is none and identical(short, start))
  }

  blank = start.game.evident_blank() else return proof_only(false)
  is_same_reply = long.play(:fix(suspects.cell(blank))) == reply

  prove short.game.notebook == long.game.notebook
  proof_only(is_same_reply and identical(short, long))
}

// If it's billed, one more cell is called fixed, and only a cell that was blank is ever called
// that.
pub fn fix_alone_bills_only_for_a_blank(start: Session) -> ProofOnly<Bool> {
  proved require not start.has_shipped
  claim succeeds and result

  var played = copy start
  proof {
    unfold Session.play
    unfold Session.fix
  }

  _ = played.play(:fix(none)) catch _ { "" }
  proof_only(
    played.game.fixes == start.game.fixes or any suspect: suspects.Suspect {
      start.game.notebook.status(suspect) is not :fixed
        and played.game.notebook.status(suspect) is :fixed
    }
  )
}

// If it's refused while a failure isn't mended, it names that test, which isn't probed. Probing it
// is granted, and `fix` alone then mends a blank.
pub fn probe_that_fix_asks_for_is_enough(start: Session) -> ProofOnly<Bool> {
  proved require not start.has_shipped
  claim succeeds and result

  if start.game.evident_blank() is not none { return proof_only(true) }
  at = start.game.newest_unmended() else return proof_only(true)
  var played = copy start
  proof {
    unfold Session.play
    unfold Session.fix
  }

  prove start.game.is_hard()
    and not start.game.probed.has(at)
    and not start.game.log()[at].has_passed
  reply = played.play(:fix(none)) catch refusal { refusals.reply(refusal) }
  is_asked = reply == "Test {at + 1} isn't probed. Type probe {at + 1} first, or name one cell.\n"
  prove identical(played, start)
  _ = played.play(:probe(u64(at + 1)))

  // The column's error has now been shown, so its blank is no longer in doubt.
  prove played.game.evident_blank() is not none
  _ = played.play(:fix(none))
  proof_only(
    is_asked and not start.game.probed.has(at) and any suspect: suspects.Suspect {
      start.game.notebook.status(suspect) is not :fixed
        and played.game.notebook.status(suspect) is :fixed
    }
  )
}
