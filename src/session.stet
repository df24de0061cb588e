// Answers each line that the player types with one screen.
import ./biography
import ./building { Order }
import ./closing
import ./commands { Command }
import ./game { Game }
import ./handbook
import ./ledger
import ./ranking
import ./report
import ./roster
import ./screen { Lines }
import ./survey
import ./tree { Flat }

pub type Session {
  game: Game,
  before_orders: List<Game> = [],  // the game as it was before each of this season's orders
  pub readonly has_quit: Bool = false,
}
  // Undo never goes back to before a season whose weather has been seen.
  claim every earlier in @before_orders {
    earlier.seed == @game.seed and earlier.season() == @game.season()
  }

  // Nothing that's typed changes the seed, and a retry keeps it too.
  claim every method { @game.seed == old @game.seed }

pub fn Session.new(seed: u64) -> Session { Session { game: Game(seed) } }

pub fn Session.notice(self) -> Lines { handbook.notice(@game.seed) }

fn Session.look(self) -> Lines {
  if @game.is_over() { closing.final_report(@game) } else { report.season_report(@game) }
}

pub fn Session.answer(edit self, line: Str) -> Lines {
  // A line that isn't understood changes nothing.
  claim if commands.parse(line) fails _ { identical(self, old self) }
  claim if commands.parse(line) returns command { takes_effect(command, old self, self) }
  claim if commands.parse(line) returns command { shows_grain_asked_for(command, @game, result) }
  claim if commands.parse(line) returns command { shows_survey_asked_for(command, @game, result) }

  @obey(commands.parse(line)) catch e {
    match e {
      commands.Mistake(mistake) => [mistake.message]
      building.Refusal(:vacant(flat)) => ["Nobody lives in {flat.letter}."]
      building.Refusal(:already_there(species, flat)) => [
        "There's already a {species.title} in {flat.letter}.",
      ]
      game.Refusal(:out_of_orders) => ["You've given this season's orders. Type next, or undo."]
      game.Refusal(:term_is_over) => ["Your ten years are up. Type retry to have them again."]
    }
  }
}

// Whether the reply is this page of the record of the grain at this position, under its own number.
spec fn shows_record(reply: Lines, game: Game, at: Int, page: Int) -> Bool {
  grains = game.building.ledger.grains
  if 0 <= at < grains.size
      and biography.page(at + 1, grains[at], game.past_weather(), page) returns some(lines) {
    reply == lines
  }
}

// Whether the reply is this page of the flat's list, or truly says why there's none.
spec fn shows_list(reply: Lines, game: Game, flat: Flat, page: Int) -> Bool {
  if game.building.held(flat) + game.building.loose(flat) == 0 {
    reply == [no_grains_in(flat)]
  } else if roster.ranked(game.building, flat) returns listed
      and roster.page(game.building, flat, listed, page) returns found {
    reply == (found else [list_has_no_such_page])
  }
}

// The player is shown the grain that was asked for, or with no number, the most distinguished, or
// with a letter, that flat's grains as they are now.
spec fn shows_grain_asked_for(command: Command, game: Game, reply: Lines) -> Bool {
  match command {
    :grain(number, page) => shows_record(reply, game, number - 1, page)
    :best_grain => if ranking.most_distinguished(game.building.ledger.grains) is some(best) {
      shows_record(reply, game, best, 1)
    }
    :grains_in(flat, page) => shows_list(reply, game, flat, page)
    else => true
  }
}

// A survey is made from the building and the forecast alone, so it can't give away what's coming.
spec fn shows_survey_asked_for(command: Command, game: Game, reply: Lines) -> Bool {
  if command is :survey(rain, grains)
      and game.forecast() is some(forecast)
      and survey.page(game.building, forecast, rain, grains) returns lines {
    reply == lines
  }
}

// Whether `later` is the session after this command. Neither a refusal nor reading changes
// anything, not even what undo would do, and only undo and retry take anything out of the books.
spec fn takes_effect(command: Command, earlier: Session, later: Session) -> Bool {
  (was, now) = (earlier.game, later.game)
  match command {
    // An order is remembered with the game as it was, and undo brings back the latest such game.
    :order(order) if was.accepts(order) => was.building.obeyed(order, now.building)
      and ledger.continues(was.building.ledger, now.building.ledger)
      and now.orders_left == was.orders_left - 1
      and now.season() == was.season()
      and now.flowerings == was.flowerings
      and identical(later.before_orders, earlier.before_orders + [was])
    :undo if not earlier.before_orders.is_empty() =>
      identical(later.before_orders + [now], earlier.before_orders)
    :next if not was.is_over() => now.season() == was.season() + 1
      and now.orders_left == 3
      and ledger.continues(was.building.ledger, now.building.ledger)
    :retry => now.season() == 0 and now.orders_left == 3 and now.flowerings.is_empty()
    :quit => identical(now, was)
    else => identical(later, earlier)
  }
}

fn Session.obey(edit self, command: Command) -> Lines {
  claim takes_effect(command, old self, self)
  claim if fails { identical(self, old self) }
  claim if succeeds {
    shows_grain_asked_for(command, @game, result) and shows_survey_asked_for(command, @game, result)
  } else {
    command is :order(_) | :next | :survey(_, _)
  }

  claim if command is :order(order) { succeeds == (old @game).accepts(order) }
  claim if command is :survey(_, _) { fails == (old @game).is_over() }

  match command {
    :order(order) => @give_order(order)
    :undo => {
      @game = @before_orders.pop() else return ["There's no order to withdraw this season."]
      @with_tree(["The order is withdrawn. It is agreed that it never happened."])
    }
    :next => {
      @game.pass_season()
      @before_orders.clear()
      @look()
    }
    :look => @look()
    :survey(rain, grains) => {
      forecast = @game.forecast() else fail game.Refusal.term_is_over
      survey.page(@game.building, forecast, rain, grains)
    }
    :best_grain => {
      best = ranking.most_distinguished(@game.building.ledger.grains) else return [no_dust_yet]
      @service_record(best + 1, 1)
    }
    :grain(number, page) => @service_record(number, page)
    :grains_in(flat, page) => @list_of_grains(flat, page)
    :help => @notice()
    :rules => handbook.rules()
    :species => handbook.applicants()
    :retry => {
      self = Session(@game.seed)
      @look()
    }
    :quit => {
      @has_quit = true
      ["You hand in the keys. This decade's seed was {@game.seed}."]
    }
  }
}

fn Session.give_order(edit self, order: Order) -> Lines {
  earlier = copy @game
  @game.give_order(order)
  @before_orders.push(earlier)
  @with_tree(report.receipt(earlier.building, order))
}

fn Session.with_tree(self, message: Lines) -> Lines {
  // The tree and the outlook leave room for a message of ten lines.
  claim if message.size <= 10 { result.size <= 23 }

  message + [""] + report.picture(@game) + [""] + report.outlook(@game)
}

const no_dust_yet = "No dust has landed yet."

fn Session.service_record(self, number: Int, page: Int) -> Lines {
  grains = @game.building.ledger.grains
  if grains.is_empty() { return [no_dust_yet] }
  if not (1 <= number <= grains.size) {
    return ["The grains are numbered from 1 to {grains.size}."]
  }

  biography.page(number, grains[number - 1], @game.past_weather(), page)
    else ["That grain's record has no such page."]
}

fn no_grains_in(flat: Flat) -> Text { "There are no grains in {flat.letter}." }

const list_has_no_such_page = "That flat's list has no such page."

fn Session.list_of_grains(self, flat: Flat, page: Int) -> Lines {
  listed = roster.ranked(@game.building, flat)
  if listed.is_empty() { return [no_grains_in(flat)] }

  roster.page(@game.building, flat, listed, page) else [list_has_no_such_page]
}
