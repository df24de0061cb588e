import random
import ./chronicle
import ./model { Model }
import ./plays { play_restlessly, play_both, random_order }
import ./reading { crown_line, expect_tree, unwrapped }

test "every season's report fits one screen" (seed: u64, whim: u64) {
  _ = play_restlessly(seed, whim, game => {
    if not game.is_over() { expect screen.fits(season_report(game)) }
  })
}

fn after_three_seasons() -> Game {
  var game = Game(7)
  game.give_order(:house(:wisp, :c))
  game.give_order(:house(:jewel, :j))
  for _ in 0..3 { game.pass_season() }
  game
}

test "a season's report" {
  expect season_report(after_three_seasons()).join("\n") == """
    == YEAR 1 OF 10, FIRST RAINS ==================================== 1 flowering ==
    Last season: showers. 0 grains landed, 2 reached the ground.

    crown A moss 2          B (vacant)        C wisp 2/3        D (vacant)
          +-----------------'                 |                 |
    bough E diva 1/4 +1                       F (vacant)        G (vacant)
          |                                   +-----------------'
    fork  H tank 0/6                          I (vacant)
          +-----------------------------------'
    trunk J jewel 0/2
          |                        1/4 grains held/needed to flower   +2 lying loose
    foot  K (vacant)               * just flowered   # overgrown   ! about to leave

    Books: 26 landed = 1 loose + 5 in tenants + 0 in frog + 20 on the ground

    A, moss: "A beetle walked across us. We wish it minuted."

    Forecast: probably a downpour. About 3 grains, mostly on C and D.
    3 orders left: house SPECIES FLAT, move FLAT FLAT, prune FLAT. Or next, if, help
    """
}

test "the line that counts the orders left shows if, even when there are none" {
  var game = Game(7)
  for flat in [Flat.b, :c, :d].first_items(each(0..=3)) { game.give_order(:house(:wisp, flat)) }
  advice = outlook(game)[1]

  expect advice.contains(" left") and advice.replace(",", "").words().has("if")
  expect screen.fits([advice])
}

test "the picture marks who has flowered, who is overgrown and who is leaving" (
  seed: u64,
  whim: u64,
) {
  _ = play_restlessly(seed, whim, game => {
    for flat in Flat.all {
      tenant = game.building.tenant(flat) else continue
      shown = cell(game.building, flat)
      expect shown.has('#') == (tenant.meals >= 10)
      expect shown.has('!') == (tenant.seasons_unfed >= 4)

      // A tenant who has since been moved takes its flower along.
      if game.orders_left == 3 {
        expect shown.has('*')
          == game.incidents.any(it => it.flat == flat and it.fortune == :flowered)
      }
    }
  })
}

test "a storm's damage is listed on a line of its own" {
  var game = Game(7)
  game.give_order(:house(:wisp, :c))
  for _ in 0..4 { game.pass_season() }
  lost_before = game.building.ledger.books().on_ground
  game.pass_season()
  lost = game.building.ledger.books().on_ground - lost_before

  expect last_season(game)
    == ["Last season: a storm. 11 grains landed, {lost} reached the ground.", "Flushed: C."]
}

fn modeled_forecast(forecast: Forecast) -> Text {
  flats = if forecast.side == :left { "A and B" } else { "C and D" }
  "Forecast: probably {chronicle.rain_name(forecast.rain)}. " + match forecast.grains {
    0 => "Little or no dust."
    else => "About {forecast.grains.with_noun("grain")}, mostly on {flats}."
  }
}

test "every figure in a season's report is the model's" (seed: u64, whim: u64) {
  skies = weather.decade(seed)
  var seasons_seen = 0, lost_before = 0, lost = 0
  _ = play_both(seed, whim, (game, plain) => {
    season = plain.season
    if season == 40 { return }
    if season > seasons_seen {
      (seasons_seen, lost) = (season, plain.count(:ground) - lost_before)
      lost_before = plain.count(:ground)
    }

    lines = season_report(game)
    expect screen.fits(lines)
    expect lines[0].starts_with(
      "== {chronicle.date(season).replace(",", " of 10,").upper_ascii()} ="
    )
    expect lines[0].ends_with("= {plain.flowerings.size.with_noun("flowering")} ==")

    crown = crown_line(lines)
    if season > 0 {
      expect unwrapped(lines[1..crown]) == chronicle.news(plain, skies[season - 1], lost)
    }

    expect_tree(lines, Flat.all.map(flat => chronicle.cell(plain, flat)))

    left = 3 - plain.orders_given
    expect lines[crown + 10] == chronicle.books(plain)
    expect lines[lines.size - 2] == modeled_forecast(skies[season].forecast)
    expect lines[lines.size - 1].starts_with(if left == 0 { "No orders" } else { "{left} order" })
  })
}

test "a receipt names who went where, who won't flower there, and how much was dropped" {
  // The moss in A holds two grains, and none lie loose there.
  earlier = after_three_seasons().building
  (order, wording) = each(
    (Order.prune(:a), "The moss in A is cut back, and drops 2 grains."),
    (:prune(:e), "The diva in E is cut back, and drops 1 grain."),
    (:house(:wisp, :b), "A wisp bromeliad moves into B."),
    (:house(:moss, :c), "A cushion moss moves into C. The wisp is evicted, and loses its deposit."),
    (:move(:c, :k), "The wisp goes from C to K. It won't flower in that light."),
    (
      :move(:h, :j),
      "The tank goes from H to J. The jewel goes from J to H. It won't flower in that light.",
    ),
  )

  expect receipt(earlier, order).join(" ") == wording
}

test "a newcomer's bad light isn't blamed on the tenant who's evicted" {
  expect receipt(after_three_seasons().building, :house(:diva, :c)).join(" ")
    == "A diva orchid moves into C. It won't flower in that light. The wisp is evicted, and loses its deposit."
}

// A sentence about a tenant begins with "A" or "The", and then names it.
fn subject(sentence: Str) -> Species? {
  Species.all.first_where(
    it => sentence.starts_with("A {it.title} ") or sentence.starts_with("The {it.name} ")
  )
}

test "a warning about the light comes straight after the tenant that it's true of" (seed: u64) {
  var building = Game(seed).building, rng = random.new(seed)
  for _ in 0..100 {
    order = random_order(edit rng)
    earlier = copy building
    building.carry_out(order) catch _ { continue }
    arrivals: List<Flat> = match order {
      :house(_, flat) => [flat]
      :move(from, to) => [to, from]
      :prune(_) => []
    }

    misplaced = arrivals.filter_map(flat => {
      species = try building.tenant(flat)?.species
      if species != :moss and model.price(species, flat) is none { species } else { none }
    })

    sentences = receipt(earlier, order).join(" ").split_text(". ").list()
    var warned_of = List<Species>()
    for at, sentence in sentences {
      if sentence.starts_with("It won't flower") {
        warned_of.push(subject(sentences[at - 1]) else panic("\"it\" is a tenant"))
      }
    }

    expect warned_of == misplaced
  }
}
