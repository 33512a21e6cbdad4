// What the playtests share. Each of those plays through a session, as a player would.
import /src/session { Scale, Session }

pub const small = Scale { search_effort: 20, market_size: 1 }

// The opening, the reply to each line, and the ending.
pub fn transcript(seed: u64, lines: [Text], is_hard: Bool = false) -> List<Text> {
  var played = Session(seed, small, is_hard), replies = [played.opening()] + List<Text>()
  for line in lines {
    if not played.has_shipped { replies.push(played.respond(line)) }
  }

  if not played.has_shipped { replies.push(played.ship()) }
  replies
}

// The cells in a list such as B8+30@8 B8+31@9.
pub fn cells_named(line: Str) -> List<Text> {
  line.words().list().filter(word => word.has('@')).map(word => "{word.cut('@').0}")
}

// Seed 7's chip fails these.
pub const fails_in_80 = "test 8913A8 85FD38"  // It crosses 80-22, and then the blank 80+19.
pub const fails_in_88 = "test C00000 8FFFFF"  // It crosses just the blank 88-25.
pub const fails_in_e8 = "test F4C000 EFBFFF"  // It crosses E8-40, and then the blank E8-41.

// Every chip passes these. Only the second fits seed 7's first jig.
pub const passes = "test C00000 800000"
pub const passes_on_b4 = "test B40000 800000"
