// A session's tests are in playtests/, by subject. These are their only ways inside one.

pub fn game_in(played: Session) -> read Game { played.game }

pub fn with_game(start: Session, other: Game) -> Session { Session { ..start, game: other } }
