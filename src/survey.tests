// These tests type their commands and read the replies, as a player would.
import ./chronicle { unwrapped }
import ./session { Session }

fn played(seed: u64, lines: [Str], seasons: Size = 0) -> Session {
  var playing = Session(seed)
  for line in lines { _ = playing.answer(line) }
  for _ in 0..seasons { _ = playing.answer("next") }
  playing
}

// The rows of a survey's tables, each on one line with single spaces.
fn rows(reply: Lines) -> List<Text> { chronicle.rejoined(reply[4..]).map(row => unwrapped([row])) }

test "a survey of every rain" {
  var playing = played(2, ["house tank A", "house wisp B", "house jewel F"], 10)

  expect playing.answer("if").join("\n") == """
    == SURVEY OF THE COMING SEASON =========================== Year 3, Dry Season ==
    Supposing 1 grain: A 1, B 0, C 0, D 0. The frog leaves 2 more on A.

    Rain      Chance  Flowerings  To ground
    drought      44%           1          0  Flowered: A.
    showers      52%           1          0  Flowered: A.
    downpour      4%           1          8  Flowered: A.
    storm         0%           0         26  Flushed: A E F H. Torn off: B.
    """
}

test "a survey follows this season's orders, even the last, and can't be undone" {
  var playing = Session(7)
  reply = playing.answer("if")
  expect reply[1] == "Supposing 24 grains: A 3, B 3, C 9, D 9."
  expect rows(reply) == ["drought 0% 0 0", "showers 0% 0 0", "downpour 26% 0 18", "storm 74% 0 21"]

  for line in ["house moss C", "house moss D", "house diva F"] { _ = playing.answer(line) }
  expect rows(playing.answer("if"))[2..] == ["downpour 26% 0 1", "storm 74% 0 5"]
  expect playing.answer("grain 1") == ["No dust has landed yet."]

  tree = unwrapped(playing.answer("undo"))
  expect tree.contains("F (vacant)") and tree.contains("D moss") and tree.contains("1 order left")
}

test "a forecast of rain that never comes leaves just one rain that can" {
  var playing = played(7, [], 28)
  reply = playing.answer("if")

  expect reply[1].starts_with("Supposing 14 grains: A 2, B 1, C 6, D 5.")
  expect rows(reply).map(row => row.words().list()[..2].join(" "))
    == ["drought 0%", "showers 100%", "downpour 0%", "storm 0%"]
}

test "three decades that open alike get the same survey, though their rain differs" {
  var games = [41, 72, 75].map(seed => Session(u64(seed)))
  first = games[0].answer("if")
  expect rows(first) == ["drought 0% 0 0", "showers 6% 0 0", "downpour 74% 0 12", "storm 19% 0 13"]

  for at, rain in ["a downpour", "showers", "a storm"] {
    expect games[at].answer("if") == first
    expect games[at].answer("next")[1].starts_with("Last season: {rain}")
  }
}

test "a number of grains holds for that survey alone" {
  var playing = Session(41)
  usual = playing.answer("if")

  expect playing.answer("if 50")[1] == "Supposing 50 grains: A 6, B 6, C 19, D 19."
  expect playing.answer("if 0")[1] == "Supposing 0 grains: A 0, B 0, C 0, D 0."
  expect playing.answer("if") == usual
}

test "once the decade is over, a survey is refused until it's retried" {
  var playing = played(7, [], 40)
  expect playing.answer("if") == ["Your ten years are up. Type retry to have them again."]

  _ = playing.answer("retry")
  var fresh = Session(7)
  expect playing.answer("if") == fresh.answer("if")
}
