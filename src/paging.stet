// What the two replies that come in pages have in common: a grain's record, and a flat's list.
//
// Pages are numbered from 1. `biography.page` and `roster.page` each return none for a page that
// isn't there, and the session says so.
import ./screen { Lines }

pub const footer_height = 1

// Says what to type for the next page, if there is one. `subject` is a grain's number or a flat's
// letter.
pub fn footer<T: Shown>(subject: T, page_number: Int, last_page: Int) -> Lines {
  claim result.size == if page_number < last_page { footer_height } else { 0 }

  if page_number < last_page { ["Type grain {subject} {page_number + 1} for more."] } else { [] }
}

pub fn lines_of(paragraphs: [Lines]) -> Lines { paragraphs.flat_map(paragraph => paragraph) }

// A page has `room` lines. A paragraph that doesn't fit on the rest of one begins the next.
pub fn paginate(paragraphs: [Lines], room: Size) -> List<List<Lines>> {
  require paragraphs.all(paragraph => paragraph.size <= room)

  // Read in order, the pages give every paragraph once and whole.
  claim result.flat_map(it => it) == paragraphs
  claim every one in result { lines_of(one).size <= room }

  var full = List<List<Lines>>(), current = List<Lines>()
  for paragraph in paragraphs {
    if lines_of(current).size + paragraph.size > room {
      full.push(current)
      current = []
    }

    current.push(paragraph)
  }

  full + [current]
}
