// A report is a list of lines, in ASCII, so that a line's size is its width.
import unicode/wrapping

pub const width = 80

// Of a terminal's 24 rows, one is left for typing.
pub const height = 23

pub type Lines = List<Text>

pub fn fits(lines: Lines) -> Bool {
  lines.size <= height and lines.all(line => line.size <= width and line.bytes.is_ascii())
}

// Wraps the text. Lines after the first are indented to the end of `label`.
pub fn paragraph(text: Str, label: Str = "") -> Lines {
  var lines = Lines()
  for row in wrapping.at_spaces(text, F64(width - label.size), word => F64(word.size)) {
    lines.push(if lines.is_empty() { label + row } else { " ".repeat(label.size) + row })
  }

  lines
}

pub fn heading(title: Str, aside: Str) -> Text {
  ending = " {aside} =="
  "== {title.upper_ascii()} ".pad_end(width - ending.size, '=') + ending
}

expect paragraph("word ".repeat(17), "To: ") == ["To:" + " word".repeat(15), "    word word"]
expect fits(List.filled(23, "x".repeat(80)))
expect not fits(List.filled(24, "x")) and not fits(["x".repeat(81)]) and not fits(["\u{e9}"])
expect heading("Rules", "1 of 2").size == width
