// What a grain's service record ought to say, written down as things happen to a grain of the
// model, and what a report ought to say of the model's books and news. It shares no wording or
// arithmetic with the game's code. Keep it that way, or one slip would change both.
import ./building { Fortune }
import ./model { Model, Speck }
import ./species { Species }
import ./weather { Rain, Weather }
import ./tree { Flat }

pub data Chronicle {
  career: List<Text> = [
    "Long ago              A diatom. Then lake bed, in Chad, for some 6,000 years.",
  ],
  postings: List<(Int, Text)> = [],  // in brief, each with the year in which it began
  latest_start: Size = 0,            // the season in which the latest posting began
  flowerings: Int = 0,
  frogs: Int = 0,
  tenancies: Int = 0,
}

table employer(species: Species) -> Str {
  :moss  => "Cushion moss"
  :wisp  => "Wisp bromeliad"
  :tank  => "Tank bromeliad"
  :diva  => "Diva orchid"
  :jewel => "Jewel orchid"
}

pub fn date(season: Size) -> Text {
  "Year {season / 4 + 1}, {["Great Rains", "Late Rains", "Dry Season", "First Rains"][season % 4]}"
}

fn Chronicle.begin(edit self, season: Size, text: Str, in_brief: Str) {
  @career.push(date(season).pad_end(22) + text)
  @postings.push((season / 4 + 1, in_brief))
  @latest_start = season
}

fn Chronicle.finish(edit self, ending: Str) { @career[@career.size - 1] += ending }

fn Chronicle.end_tenancy(edit self, season: Size, ending: Str) {
  @finish(if season == @latest_start { "{ending}." } else { "{ending} ({date(season)})." })
}

pub fn Chronicle.new(speck: Speck, skies: [Weather]) -> Chronicle {
  var told = Chronicle {}, moved = ""
  for entry in speck.diary {
    season = entry.season
    match entry.event {
      :landed(flat) => {
        days = skies[season].crossing_days
        crossing = "Crossed the Atlantic in {days} days. Landed on {flat.name.upper_ascii()}."
        told.begin(season, crossing, "Atlantic crossing")
      }
      :washed(_) => {}
      :absorbed(flat, species) => {
        told.begin(season, "{employer(species)} in {flat.name.upper_ascii()}", species.name)
        told.tenancies += 1
        moved = ""
      }
      :carried(_, to, _) =>
        moved += (if moved == "" { ", later in " } else { ", then " }) + to.name.upper_ascii()
      :leaked(_, _) => told.end_tenancy(season, "{moved}. Leaked")
      :flowered(_, _) => {
        told.end_tenancy(season, "{moved}. FLOWERED")
        year = season / 4 + 1
        edit posting = told.postings[told.postings.size - 1]
        posting.1 += if year == posting.0 { " (flowered)" } else { " (flowered in year {year})" }
        told.flowerings += 1
      }
      :dropped(_, _, :pruned) => told.end_tenancy(season, "{moved}. Lost to pruning")
      :dropped(_, _, :jostled) => told.end_tenancy(season, "{moved}. Spilled in a move")
      :dropped(_, _, :evicted) => told.end_tenancy(season, "{moved}. Employer evicted")
      :dropped(_, _, :flushed) => told.end_tenancy(season, "{moved}. Flushed out by a storm")
      :dropped(_, _, :torn_off) => told.end_tenancy(season, "{moved}. Employer blew away")
      :dropped(_, _, :starved) => told.end_tenancy(season, "{moved}. Employer left")
      :swallowed(_) => {
        told.end_tenancy(season, "{moved}. Eaten")
        told.begin(season, "", "currently a frog")
        told.frogs += 1
      }
      :returned(flat) => {
        told.finish("Briefly a frog. Set down in the crown, on {flat.name.upper_ascii()}.")
        told.postings[told.postings.size - 1].1 = "briefly a frog"
      }
    }
  }

  match speck.spot {
    :held(_) => told.finish("{moved}. Still in post.")
    :frog => told.finish("Currently a frog.")
    :loose(flat) => told.career.push(
      "At present            Lying loose on {flat.name.upper_ascii()}, between posts."
    )
    :ground => {
      season = speck.diary[speck.diary.size - 1].season
      told.begin(season, "Reached the ground, and retired from public life.", "the ground")
    }
  }

  told
}

pub fn Chronicle.honors(self) -> Text {
  flowerings = if @flowerings == 1 { "1 flowering" } else { "{@flowerings} flowerings" }
  tenancies = if @tenancies == 1 { "1 tenancy" } else { "{@tenancies} tenancies" }
  frogs = ["", ", once a frog", ", twice a frog"].get(@frogs) else ", {@frogs} times a frog"
  "{flowerings}, {tenancies}{frogs}."
}

// The words of the final report's summary, however they're wrapped.
pub fn Chronicle.summary(self) -> Text {
  var text = "Long ago lake bed", latest = 0
  for (year, posting) in @postings {
    text += if year == latest { ", {posting}" } else { " Year {year} {posting}" }
    latest = year
  }

  text
}

// Returns the number of the most distinguished grain, by "Records and lists" in NOTES.md.
pub fn best_number(model: Model, skies: [Weather]) -> Int {
  var best = 0, best_rank = (-1, -1, -1)
  for at, speck in model.specks {
    told = Chronicle(speck, skies)
    rank = (told.flowerings, told.frogs, told.tenancies)
    if rank > best_rank { (best, best_rank) = (at + 1, rank) }
  }

  best
}

// A row for each grain in the flat. The most distinguished of those left is picked again and again.
pub fn grains_in(plain: Model, flat: Flat, skies: [Weather]) -> List<Text> {
  var left = List<((Int, Int, Int, Int), Text)>(), rows = List<Text>()
  for at, speck in plain.specks {
    whereabouts = match speck.spot {
      :loose(here) if here == flat => "loose"
      :held(here) if here == flat => "in the {plain.lodgers[flat].species.name}"
      else => continue
    }

    told = Chronicle(speck, skies)
    rank = (told.flowerings, told.frogs, told.tenancies, -at)
    left.push((rank, "No. {at + 1}, {whereabouts}: {told.honors()}"))
  }

  while left.find_max_by(it => it.0) is some(best) { rows.push(left.remove(best).1) }
  rows
}

pub fn cell(plain: Model, flat: Flat) -> Text {
  loose = plain.count(:loose(flat))
  lying = if loose == 0 { "" } else { " +{loose}" }
  lodger = plain.lodgers.get(flat) else return "{flat.name.upper_ascii()} (vacant){lying}"
  marks = [(lodger.is_in_flower, "*"), (lodger.meals >= 10, "#"), (lodger.fasts >= 4, "!")]
    .filter(it => it.0)
    .map(it => it.1)
    .join("")
  needed = if model.price(lodger.species, flat) is some(grains) { "/{grains}" } else { "" }
  "{flat.name.upper_ascii()} {lodger.species.name}{marks} {plain.count(:held(flat))}{needed}{lying}"
}

pub fn books(model: Model) -> Text {
  loose = model.specks.count(speck => speck.spot is :loose(_))
  held = model.specks.count(speck => speck.spot is :held(_))
  "Books: {model.specks.size} landed = {loose} loose + {held} in tenants"
    + " + {model.count(:frog)} in frog + {model.count(:ground)} on the ground"
}

pub fn rain_name(rain: Rain) -> Text {
  if rain is :downpour | :storm { "a {rain.name}" } else { "{rain.name}" }
}

pub fn news(model: Model, sky: Weather, lost: Int) -> Text {
  var text = "Last season: {rain_name(sky.rain)}"
  if sky.forecast.rain != sky.rain { text += " (not {rain_name(sky.forecast.rain)})" }
  text += ". {sky.dust.size.with_noun("grain")} landed, {lost} reached the ground."
  text + fortunes(model)
}

// Each sentence has a space before it.
pub fn fortunes(model: Model) -> Text {
  var text = ""
  for (fortune, label) in [
    (Fortune.flowered, "Flowered"),
    (:flushed, "Flushed"),
    (:torn_off, "Torn off"),
    (:starved, "Starved out"),
  ] {
    flats =
      model.incidents.filter(it => it.fortune == fortune).map(it => it.flat.name.upper_ascii())
    if not flats.is_empty() { text += " {label}: {flats.join(" ")}." }
  }

  text
}
