// Reads what the player types.
import ./building { Order }
import ./species { Species }
import ./tree { Flat }
import ./weather { Rain }

pub type Command =
  | order(Order)
  | undo
  | next
  | look
  | survey(rain: Rain?, grains: Size?)
  | best_grain
  | grain(number: Int, page: Int)
  | grains_in(Flat, page: Int)
  | help
  | rules
  | species
  | retry
  | quit

// The messages never repeat the player's words, which could be of any length.
pub table Mistake | message: Str {
  unknown_command | "The office has no form for that. Type help for a list."
  unknown_flat    | "There's no such flat. They run from A to K."
  unknown_species | "No such species has applied. Try moss, wisp, tank, diva or jewel."
  unknown_rain    | "Say drought, showers, downpour or storm, or its first two letters, as in: if st"
  house_usage     | "Say who and where, as in: house wisp B"
  move_usage      | "Say from where to where, as in: move A C"
  prune_usage     | "Say which flat, as in: prune E"
  grain_usage     | "Say which grain or flat, and perhaps which page, as in: grain 12 2 or grain J"
  survey_usage    | "Say which rain, or 0 to 50 grains, or both in that order, as in: if storm 30"
}

const most_supposed_grains = 50

pub fn parse(line: Str) -> Command {
  lowered = line.lower_ascii()
  words = lowered.words().list()
  match words[..] {
    ["help" | "h" | "?"] => :help
    ["house" | "h", ..] => :order(parse_housing(words[1..]))
    ["move" | "m", from, to] => :order(:move(parse_flat(from), parse_flat(to)))
    ["move" | "m", ..] => fail Mistake.move_usage
    ["prune" | "p", flat] => :order(:prune(parse_flat(flat)))
    ["prune" | "p", ..] => fail Mistake.prune_usage
    ["undo" | "u"] => :undo
    ["next" | "n"] => :next
    ["look" | "l"] | [] => :look
    ["if" | "i"] => :survey(none, none)
    ["if" | "i", rain] if rain[0].is_letter() => :survey(parse_rain(rain), none)
    ["if" | "i", grains] => :survey(none, parse_dust(grains))
    ["if" | "i", rain, grains] if rain[0].is_letter() =>
      :survey(parse_rain(rain), parse_dust(grains))
    ["if" | "i", ..] => fail Mistake.survey_usage
    ["grain" | "g"] => :best_grain
    ["grain" | "g", flat] if is_one_letter(flat) => :grains_in(parse_flat(flat), 1)
    ["grain" | "g", flat, page] if is_one_letter(flat) =>
      :grains_in(parse_flat(flat), parse_number(page))
    ["grain" | "g", number] => :grain(parse_number(number), 1)
    ["grain" | "g", number, page] => :grain(parse_number(number), parse_number(page))
    ["grain" | "g", ..] => fail Mistake.grain_usage
    ["rules" | "r"] => :rules
    ["species" | "s"] => :species
    // These two throw a decade away, so a slip of one letter mustn't reach them.
    ["retry"] => :retry
    ["quit"] => :quit
    else => fail Mistake.unknown_command
  }
}

fn is_one_letter(word: Str) -> Bool { word.size == 1 and word[0].is_letter() }

fn parse_flat(word: Str) -> Flat { Flat.from_name(word) else fail Mistake.unknown_flat }

fn parse_number(word: Str) -> Int { word.to_int() else fail Mistake.grain_usage }

// One letter isn't enough, since each begins the names of two rains.
fn parse_rain(word: Str) -> Rain {
  if word.size < 2 { fail Mistake.unknown_rain }
  Rain.all.first_where(it => it.name.starts_with(word)) else fail Mistake.unknown_rain
}

fn parse_dust(word: Str) -> Size {
  grains = word.parse_digits(10) else fail Mistake.survey_usage
  if grains > most_supposed_grains { fail Mistake.survey_usage }
  grains
}

// A full name is looked for first, so that its second word is never taken for the flat.
fn parse_housing(words: [Str]) -> Order {
  first_two = words.first_items(2).join(" ")
  if Species.all.first_where(it => it.title == first_two) is some(species) {
    [_, _, flat] = words else fail Mistake.house_usage
    return :house(species, parse_flat(flat))
  }

  [who, flat] = words else fail Mistake.house_usage
  :house(parse_species(who), parse_flat(flat))
}

// The start of a short name is enough. Moss also goes by the whole first word of its full name.
fn parse_species(word: Str) -> Species {
  if word == "cushion" { return :moss }
  Species.all.first_where(it => it.name.starts_with(word)) else fail Mistake.unknown_species
}
