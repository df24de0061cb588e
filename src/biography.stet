// A grain's service record, told from its entries in the ledger. The weather only adds how long its
// crossing took.
import ./ledger { Entry, Grain, Mishap, Tenancy }
import ./paging
import ./ranking
import ./screen { Lines }
import ./weather { Weather }

const date_width = 22

// A paragraph of the full record.
pub type Posting = Lines

// The falls from one posting to the next are left out.
pub fn career(grain: Grain, past: [Weather]) -> List<Posting> {
  var postings = List<Posting>()
  postings.push(headed("Long ago", "A diatom. Then lake bed, in Chad, for some 6,000 years."))
  for at, entry in grain.record {
    text = match entry.event {
      :landed(flat) =>
        "Crossed the Atlantic in {past[entry.season].crossing_days} days. Landed on {flat.letter}."
      :absorbed(flat, species) =>
        "{capitalized(species.title)} in {flat.letter}{rest_of_tenancy(grain.tenancy(at))}"
      :swallowed(_) => spell_as_frog(grain.record[at + 1..])
      else => continue
    }

    postings.push(dated(entry.season, text))
  }

  match grain.place() {
    :ground => {
      season = grain.record[grain.record.size - 1].season
      postings.push(dated(season, "Reached the ground, and retired from public life."))
    }
    :loose(flat) =>
      postings.push(headed("At present", "Lying loose on {flat.letter}, between posts."))
    :tenant(_, _) | :frog | :sahara => {}
  }

  postings
}

fn date(season: Size) -> Text {
  "Year {weather.year(season)}, {weather.quarter(season).title}"
}

fn dated(season: Size, text: Str) -> Posting { headed(date(season), text) }

fn headed(when: Str, text: Str) -> Posting { screen.paragraph(text, when.pad_end(date_width)) }

fn capitalized(title: Str) -> Text { title[..1].upper_ascii() + title[1..] }

fn rest_of_tenancy(tenancy: Tenancy) -> Text {
  var moved = ""
  for flat in tenancy.moves {
    moved += if moved.is_empty() { ", later in {flat.letter}" } else { ", then {flat.letter}" }
  }

  ending = tenancy.ending else return "{moved}. Still in post."
  how = match ending.event {
    :flowered(_, _) => "FLOWERED"
    :leaked(_, _) => "Leaked"
    :dropped(_, _, why) => mishap_name(why)
    :swallowed(_) => "Eaten"
    :landed(_) | :washed(_) | :absorbed(_, _) | :carried(_, _, _) | :returned(_) =>
      panic("the grain is leaving a tenant")
  }

  when = if ending.season == tenancy.began { "" } else { " ({date(ending.season)})" }
  "{moved}. {how}{when}."
}

table mishap_name(mishap: Mishap) -> Str {
  :pruned   => "Lost to pruning"
  :jostled  => "Spilled in a move"
  :evicted  => "Employer evicted"
  :flushed  => "Flushed out by a storm"
  :torn_off => "Employer blew away"
  :starved  => "Employer left"
}

fn spell_as_frog(later: [Entry]) -> Text {
  next = later.first() else return "Currently a frog."
  :returned(flat) = next.event else panic("the grain is in the frog")
  "Briefly a frog. Set down in the crown, on {flat.letter}."
}

// Each page begins with a heading, the grain's honors and a blank line.
const header_height = 3
const room_for_postings = screen.height - header_height - paging.footer_height

// Returns none if the record has no such page. Grains are numbered from 1.
pub fn page(number: Int, grain: Grain, past: [Weather], page_number: Int) -> Lines? {
  claim if result is some(shown) { shown.size <= 23 }

  // A posting fits on a page by itself, even if its tenant was moved by every order of the decade.
  pages = paging.paginate(career(grain, past), room_for_postings)
  last_page = pages.size
  if not (1 <= page_number <= last_page) { return none }

  heading = screen.heading("Service record of grain {number}", "page {page_number} of {last_page}")
  [heading, "{ranking.honors(grain)}.", ""]
    + paging.lines_of(pages[page_number - 1])
    + paging.footer(number, page_number, last_page)
}
