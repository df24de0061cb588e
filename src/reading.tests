// Ways to read a reply off the screen, for the tests of other modules.
import ./tree { Flat, Floor }

// All the words on one line, with single spaces.
pub fn unwrapped(lines: [Text]) -> Text { lines.join(" ").words().list().join(" ") }

// Puts each indented line back on the end of the one above.
pub fn rejoined(lines: [Text]) -> List<Text> {
  var whole = List<Text>()
  for line in lines {
    if line.starts_with(" ") { whole[whole.size - 1] += " {line.trim()}" } else { whole.push(line) }
  }

  whole
}

// The position of the first line of the tree's picture.
pub fn crown_line(reply: [Text]) -> Size {
  reply.find_where(line => line.starts_with("crown")) else panic("the tree is drawn")
}

// Each floor of the picture has its name and just its flats' cells, which are given from A to K.
pub fn expect_tree(reply: [Text], cells: [Text]) {
  crown = crown_line(reply)
  for at, floor in Floor.all {
    expected = Flat.all.filter(flat => flat.floor == floor).map(flat => cells[Int(flat)])

    // The lowest floor shares its line with the key.
    drawn = reply[crown + 2 * at].cut_text("* just flowered").0
    expect unwrapped([drawn]) == "{floor.name} {expected.join(" ")}"
  }
}
