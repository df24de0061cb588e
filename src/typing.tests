// Ways to type at a session, for the tests that play as a player would.
import ./screen { Lines }
import ./session { Session }

// With seed 2, ten seasons of these give flowers, shade, wrong light and a frog with grains in her.
pub const mixed_tenants: [Str; 3] = ["house tank A", "house wisp B", "house jewel F"]

// Types each line, and returns the replies.
pub fn type_lines(edit playing: Session, lines: [Str]) -> List<Lines> {
  lines.map(line => playing.answer(line))
}

// A new game in which the lines have been typed, and then this many seasons have passed.
pub fn played(seed: u64, lines: [Str] = [], seasons: Size = 0) -> Session {
  var playing = Session(seed)
  _ = type_lines(edit playing, lines)
  for _ in 0..seasons { _ = playing.answer("next") }
  playing
}
