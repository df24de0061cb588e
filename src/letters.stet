// The tenants' correspondence. Each letter is about something that's true of its writer.
import ./building { Fortune, Tenant }
import ./game { Game }
import ./screen { Lines }
import ./species { Species }
import ./tree { Flat }
import ./weather

// From the most urgent to the least.
type Topic =
  | torn_off
  | starved
  | hungry
  | overgrown
  | shaded
  | wrong_light
  | flushed
  | drought
  | flowered
  | sundry

data Letter { flat: Flat, species: Species, topic: Topic }

fn Letter.is_farewell(self) -> Bool { @topic is :torn_off | :starved }

// A farewell may come from a flat that has since been let to someone else.
fn Letter.has_same_writer(self, other: Letter) -> Bool {
  @flat == other.flat and @is_farewell() == other.is_farewell()
}

const most_letters = 3

// Prints the most urgent letters that fit in `room` lines, with no topic or writer twice.
pub fn post_bag(game: Game, room: Int) -> Lines {
  claim result.size <= max(room, 0)

  var lines = Lines(), printed = List<Letter>()
  for letter in all_letters(game) {
    if printed.any(it => it.topic == letter.topic or it.has_same_writer(letter)) { continue }
    choices = wordings(letter.species, letter.topic)
    wording = choices[(game.season() + Int(letter.flat)) % choices.size]
    text = screen.paragraph("\"{wording}\"", "{letter.flat.letter}, {letter.species.name}: ")
    if printed.size == most_letters or lines.size + text.size > room { break }
    lines += text
    printed.push(letter)
  }

  lines
}

fn all_letters(game: Game) -> List<Letter> {
  // Unless it says goodbye, a letter is from someone who lives at the address on it.
  claim every letter in result {
    letter.topic is :torn_off | :starved
      or game.building.tenant(letter.flat)?.species == letter.species
  }

  var letters = List<Letter>()
  for incident in game.incidents {
    letter = Letter {
      flat: incident.flat,
      species: incident.species,
      topic: topic_of(incident.fortune),
    }

    if letter.is_farewell() { letters.push(letter) }
  }

  for flat in Flat.all {
    tenant = game.building.tenant(flat) else continue
    species = tenant.species
    letters.push(Letter { flat, species, topic: grievance(game, flat, tenant) })
    if tenant.fortune is some(fortune) {
      letters.push(Letter { flat, species, topic: topic_of(fortune) })
    }
  }

  // Among equals, a different flat is heard first each season.
  letters.sort_by(it => (Int(it.topic), (Int(it.flat) + 4 * game.season()) % Flat.all.size))
  letters
}

table topic_of(fortune: Fortune) -> Topic {
  :flowered => :flowered
  :flushed  => :flushed
  :torn_off => :torn_off
  :starved  => :starved
}

fn grievance(game: Game, flat: Flat, tenant: Tenant) -> Topic {
  if tenant.is_about_to_leave() { return :hungry }
  if tenant.is_overgrown() { return :overgrown }
  match game.building.flowering_terms(tenant.species, flat) {
    :wrong_light => :wrong_light
    :shaded => :shaded
    :never_flowers | :costs(_) => if game.past_weather().last()?.rain == :drought {
      :drought
    } else {
      :sundry
    }
  }
}

fn wordings(species: Species, topic: Topic) -> List<Text> {
  match species {
    :moss => from_moss(topic)
    :wisp => from_wisp(topic)
    :tank => from_tank(topic)
    :diva => from_diva(topic)
    :jewel => from_jewel(topic)
  }
}

// Moss writes as a committee.
fn from_moss(topic: Topic) -> List<Text> {
  match topic {
    :torn_off => ["We have left the tree by a unanimous gust."]
    :starved => ["The committee has dissolved, unlike any dust we were promised."]
    :hungry => ["Motion to be fed: carried. Motion to leave if not: carried."]
    :overgrown => [
      "We have extended without planning permission.",
      "We now overhang. It was put to a vote.",
    ]
    :drought => ["We are not dead. We are brown. There is a difference.", "Adjourned until moist."]
    :shaded | :wrong_light | :flushed | :flowered | :sundry => [
      "We do not leak. We redistribute.",
      "Stop asking when we will flower. Consult any textbook.",
      "We have been here 450 million years and the tap still drips.",
      "A beetle walked across us. We wish it minuted.",
      "We note that the score counts flowers. We note it.",
    ]
  }
}

fn from_wisp(topic: Topic) -> List<Text> {
  match topic {
    :torn_off => ["Am airborne. Forward my post."]
    :starved => ["Have tried living on air. The brochure exaggerates."]
    :hungry => ["'Air plant' is a figure of speech. Send dust or I go."]
    :overgrown => [
      "Have become a beard. Not by choice.",
      "Am catching the wind rather. Bring scissors.",
    ]
    :shaded | :wrong_light => ["Was promised the crown. This is a corridor."]
    :flushed => ["Had savings. Had a storm. Have a view."]
    :drought => ["Lovely weather. Can't think what the others are on about.", "Dry. Suits me."]
    :flowered => [
      "Flowered. Dropped the leftovers on whoever that is.",
      "Flowered. A hummingbird came, and did not wipe its feet.",
      "One flower, as invoiced.",
    ]
    :sundry => [
      "Draughty.",
      "A toucan has been looking at me.",
      "No roots, no complaints. One complaint: no roof.",
    ]
  }
}

fn from_tank(topic: Topic) -> List<Text> {
  match topic {
    :torn_off => ["I have arrived downstairs, with nine litres and some larvae."]
    :starved => ["I am closing the pool. You may tell the larvae yourself."]
    :hungry => ["I am running a pond on nothing. Consider this notice."]
    :overgrown => [
      "The branch has begun to creak. I assume that is your department.",
      "I am not large. I am at capacity.",
    ]
    :shaded => ["Upstairs has put the pool in shadow. No flower until it's pruned."]
    :wrong_light => ["I cannot flower in a cellar, though I will go on filling."]
    :flushed => ["I asked for a top-up. I have been rinsed."]
    :drought => ["Some of us thought to put water by.", "No, the neighbors may not borrow a cup."]
    :flowered => [
      "I have produced a red spike. Kindly have it admired.",
      "Flowered, at a cost of six grains. Receipts are downstairs.",
      "I have flowered, on top of running an aquarium.",
    ]
    :sundry => [
      "The frog is not a subtenant. The frog is a guest.",
      "Something has hatched in me. Is this covered?",
      "For the last time, I am only related to the pineapple.",
    ]
  }
}

fn from_diva(topic: Topic) -> List<Text> {
  match topic {
    :torn_off => ["I have been dropped. I have never been dropped."]
    :starved => ["I have accepted an engagement with a fig."]
    :hungry => ["I have not dined in a year. I am taking calls from other trees."]
    :overgrown => [
      "If I block the light, it is because I am the view.",
      "I am told I need cutting. So was Hamlet.",
    ]
    :shaded => ["I do not perform under somebody's hem. Have upstairs pruned."]
    :wrong_light => ["I cannot work in this light. Bough or fork, as per my contract."]
    :flushed => ["The storm took everything. Other orchids are given moss."]
    :drought => [
      "I asked for still water. I did not mean this still.",
      "One cannot eat it dry, you know.",
    ]
    :flowered => [
      "I was magnificent. One bee came.",
      "I have flowered. Do not tell me where the phosphorus had been.",
      "You may sweep my petals down to the little people.",
    ]
    :sundry => [
      "Am I to understand that my meals are second-hand?",
      "I am not a parasite. I merely live here and contribute nothing.",
      "There is an ant.",
    ]
  }
}

fn from_jewel(topic: Topic) -> List<Text> {
  match topic {
    :torn_off => ["So sorry. I seem to have come off."]
    :starved => ["I have gone. I didn't like to make a fuss."]
    :hungry => ["No trouble, but I shall have to leave unless something drips."]
    :overgrown => [
      "I fear I have spread. Do prune me, if you're passing.",
      "I appear to be in the way.",
    ]
    :shaded => ["I did ask for shade, but upstairs has rather overdone it."]
    :wrong_light => ["It's awfully bright. Might I have the trunk, or the foot?"]
    :flushed => ["The entire building has just passed through my flat."]
    :drought => ["I gather there is dust upstairs. How nice for upstairs.", "I miss the leak."]
    :flowered => [
      "I have flowered. It is quite small. You needn't come down.",
      "A flower, made from what the others had finished with.",
      "I flowered on Tuesday. Nobody was about.",
    ]
    :sundry => [
      "The ceiling drips. Please do not have it mended.",
      "I can hear the ground from here. I try not to listen.",
      "Is there really a sky? One hears things.",
    ]
  }
}

// One for each year.
const supplier_news: [Literal; weather.years] = [
  "You write to the Sahara to introduce yourself.",
  "No reply from the Sahara. You write again, in case it went astray.",
  "No reply from the Sahara. You enclose a stamped envelope.",
  "No reply from the Sahara. You ask to speak to whoever is in charge.",
  "An envelope! It is your own, and it is empty.",
  "No reply from the Sahara. You threaten to try the Gobi.",
  "No reply from the Gobi.",
  "You apologize to the Sahara for the tone of your earlier letters.",
  "No reply from the Sahara. You have begun to think of it as a friend.",
  "You send the Sahara your forwarding address.",
]

// The superintendent writes once a year, in the dry season, when there's little else to do.
pub fn to_supplier(season: Size) -> Lines {
  if weather.quarter(season) != :dry_season { return [] }
  [supplier_news[weather.year(season) - 1]]
}
