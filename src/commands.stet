// Reads what the player types.
import ./building { Order }
import ./species { Species }
import ./tree { Flat }
import ./weather { Rain }

pub type Command =
  | order(Order)
  | undo
  | next
  | look
  | survey(rain: Rain?, grains: Size?)
  | best_grain
  | grain(number: Int, page: Int)
  | grains_in(Flat, page: Int)
  | help
  | rules
  | species
  | retry
  | quit

// The messages never repeat the player's words, which could be of any length.
pub table Mistake | message: Str {
  unknown_command | "The office has no form for that. Type help for a list."
  unknown_flat    | "There's no such flat. They run from A to K."
  unknown_species | "No such species has applied. Try moss, wisp, tank, diva or jewel."
  unknown_rain    | "Say drought, showers, downpour or storm, or its first two letters, as in: if st"
  house_usage     | "Say who and where, as in: house wisp B"
  move_usage      | "Say from where to where, as in: move A C"
  prune_usage     | "Say which flat, as in: prune E"
  grain_usage     | "Say which grain or flat, and perhaps which page, as in: grain 12 2 or grain J"
  survey_usage    | "Say which rain, or 0 to 50 grains, or both in that order, as in: if storm 30"
}

const most_supposed_grains = 50

pub fn parse(line: Str) -> Command {
  lowered = line.lower_ascii()
  words = lowered.words().list()
  match words[..] {
    ["help" | "h" | "?"] => :help
    ["house" | "h", ..] => :order(parse_housing(words[1..]))
    ["move" | "m", from, to] => :order(:move(parse_flat(from), parse_flat(to)))
    ["move" | "m", ..] => fail Mistake.move_usage
    ["prune" | "p", flat] => :order(:prune(parse_flat(flat)))
    ["prune" | "p", ..] => fail Mistake.prune_usage
    ["undo" | "u"] => :undo
    ["next" | "n"] => :next
    ["look" | "l"] | [] => :look
    ["if" | "i", ..] => parse_survey(words[1..])
    ["grain" | "g", ..] => parse_grain(words[1..])
    ["rules" | "r"] => :rules
    ["species" | "s"] => :species
    // These two throw a decade away, so a slip of one letter mustn't reach them.
    ["retry"] => :retry
    ["quit"] => :quit
    else => fail Mistake.unknown_command
  }
}

fn parse_flat(word: Str) -> Flat { Flat.from_name(word) else fail Mistake.unknown_flat }

// Reads the words after `house`. Too many or too few are pointed out before an unknown name is.
fn parse_housing(words: [Str]) -> Order {
  (named, [flat]) = split_off_species(words) else fail Mistake.house_usage
  species = named else fail Mistake.unknown_species
  :house(species, parse_flat(flat))
}

// Returns the species that the words begin by naming, if any, and the words after the name. A full
// name is looked for first, so that its second word is never taken for the flat.
fn split_off_species(words: [Str]) -> (Species?, [Str]) {
  first = words.first() else return (none, words)
  first_two = words.first_items(2).join(" ")
  if Species.all.first_where(it => it.title == first_two) is some(species) {
    return (species, words[2..])
  }

  (Species.all.first_where(it => it.name.starts_with(first) or it.alias == first), words[1..])
}

// Reads the words after `if`.
fn parse_survey(words: [Str]) -> Command {
  has_rain = words.first() is some(first) and first[0].is_letter()
  match (has_rain, words) {
    (false, []) => :survey(none, none)
    (false, [grains]) => :survey(none, parse_dust(grains))
    (true, [rain]) => :survey(parse_rain(rain), none)
    (true, [rain, grains]) => :survey(parse_rain(rain), parse_dust(grains))
    else => fail Mistake.survey_usage
  }
}

// One letter isn't enough, since each begins the names of two rains.
fn parse_rain(word: Str) -> Rain {
  if word.size < 2 { fail Mistake.unknown_rain }
  Rain.all.first_where(it => it.name.starts_with(word)) else fail Mistake.unknown_rain
}

fn parse_dust(word: Str) -> Size {
  grains = word.parse_digits(10) else fail Mistake.survey_usage
  if grains > most_supposed_grains { fail Mistake.survey_usage }
  grains
}

// Reads the words after `grain`: a grain's number or a flat's letter, and perhaps a page.
fn parse_grain(words: [Str]) -> Command {
  subject = words.first() else return :best_grain
  if words.size > 2 { fail Mistake.grain_usage }

  page = words.get(1) else "1"
  if is_one_letter(subject) {
    :grains_in(parse_flat(subject), parse_grain_or_page_number(page))
  } else {
    :grain(parse_grain_or_page_number(subject), parse_grain_or_page_number(page))
  }
}

fn is_one_letter(word: Str) -> Bool { word.size == 1 and word[0].is_letter() }

fn parse_grain_or_page_number(word: Str) -> Int { word.to_int() else fail Mistake.grain_usage }
