// The short form of a grain's service record, which the final report prints.
import ./ledger { Grain, Tenancy }
import ./screen { Lines }
import ./weather

// The career in a few words for each posting, under the year in which the posting began. If even
// that needs more than `room` lines, it leaves out whole years from the middle, and says so.
pub fn by_year(grain: Grain, room: Int) -> Lines {
  require room >= 3
  claim result.size <= room

  origin: Lines = ["Long ago  lake bed"]
  gap: Lines = ["...       (and so on: see the full record)"]
  years = years_of_service(grain).map((year, postings) => {
    screen.paragraph(postings.join(", "), "Year {year}".pad_end(10))
  })

  whole = origin + years.join([])
  if whole.size <= room { return whole }
  for kept in reverse 1..years.size {
    early = years.first_items(kept / 2)
    late = years.last_items(kept - kept / 2)
    shortened = origin + early.join([]) + gap + late.join([])
    if shortened.size <= room { return shortened }
  }

  origin + gap
}

fn years_of_service(grain: Grain) -> Map<Int, List<Text>> {
  var years = Map<Int, List<Text>>()
  for at, entry in grain.record {
    posting = in_brief(grain, at) else continue
    years.get_or_insert(weather.year(entry.season), []).push(posting)
  }

  last = grain.record[grain.record.size - 1]
  if grain.place() == :ground {
    years.get_or_insert(weather.year(last.season), []).push("the ground")
  }

  years
}

// Returns none unless the entry at this position begins a posting.
fn in_brief(grain: Grain, at: Size) -> Text? {
  match grain.record[at].event {
    :landed(_) => "Atlantic crossing"
    :absorbed(_, species) => species.name + flowering_in_brief(grain.tenancy(at))
    :swallowed(_) => if at + 1 == grain.record.size { "currently a frog" } else { "briefly a frog" }
    else => none
  }
}

// Returns no text unless the tenancy ended in a flowering.
fn flowering_in_brief(tenancy: Tenancy) -> Text {
  ending = tenancy.ending else return ""
  if ending.event is not :flowered(_, _) { return "" }

  year = weather.year(ending.season)
  if year == weather.year(tenancy.began) { " (flowered)" } else { " (flowered in year {year})" }
}
