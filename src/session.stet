// Answers each line that the player types with one screen.
import ./biography
import ./building { Order }
import ./closing
import ./commands { Command }
import ./game { Game }
import ./report
import ./screen { Lines }

pub type Session { game: Game, pub readonly has_quit: Bool = false }

pub fn Session.new(seed: u64) -> Session { Session { game: Game(seed) } }

pub fn Session.look(self) -> Lines {
  if @game.is_over() { closing.final_report(@game) } else { report.season_report(@game) }
}

pub fn Session.answer(edit self, line: Str) -> Lines {
  @obey(commands.parse(line)) catch e {
    match e {
      commands.Mistake(mistake) => [mistake.message]
      building.Refusal(:vacant(flat)) => ["Nobody lives in {flat.letter}."]
      building.Refusal(:already_there(species, flat)) => [
        "There's already a {species.title} in {flat.letter}.",
      ]
      game.Refusal(:out_of_orders) => ["You've given this season's orders. Type next."]
      game.Refusal(:term_is_over) => ["Your ten years are up."]
    }
  }
}

fn Session.obey(edit self, command: Command) -> Lines {
  match command {
    :order(order) => @give_order(order)
    :next => {
      @game.pass_season()
      @look()
    }
    :look => @look()
    :best_grain => {
      best = biography.most_distinguished(@game.building.ledger.grains) else return [no_dust_yet]
      @service_record(best + 1, 1)
    }
    :grain(number, page) => @service_record(number, page)
    :quit => {
      @has_quit = true
      ["You hand in the keys. This decade's seed was {@game.seed}."]
    }
  }
}

fn Session.give_order(edit self, order: Order) -> Lines {
  earlier = copy @game
  @game.give_order(order)
  report.receipt(earlier.building, order)
    + [""]
    + report.picture(@game)
    + [""]
    + report.outlook(@game)
}

const no_dust_yet = "No dust has landed yet."

fn Session.service_record(self, number: Int, page: Int) -> Lines {
  grains = @game.building.ledger.grains
  if grains.is_empty() { return [no_dust_yet] }
  if not (1 <= number <= grains.size) {
    return ["The grains are numbered from 1 to {grains.size}."]
  }

  biography.page(number, grains[number - 1], @game.past_weather(), page)
    else ["That grain's record has no such page."]
}
