import ./chronicle { Chronicle }
import ./plays { play_restlessly, play_both }
import ./ranking
import ./reading { unwrapped }
import ./tree { Flat }
import ./weather

test "the final report fits one screen" (seed: u64, whim: u64) {
  expect screen.fits(final_report(play_restlessly(seed, whim, _ => {})))
}

fn after_the_news(lines: [Text]) -> [Text] {
  start = lines.find_where(line => line.starts_with("Flowerings:")) else panic("they're counted")
  lines[start..]
}

test "the final report has the count, and the record of the grain that flowered most" {
  game = rival.play(u64.max_value())
  lines = final_report(game)
  most = game.building.ledger.grains.map(grain => ranking.flowerings(grain)).max()

  expect screen.fits(lines)
  expect lines[0].ends_with(" {game.flowerings.size} flowerings ==")
  expect after_the_news(lines)[1].ends_with(" had {game.flowerings.size}.")
  told = unwrapped(lines)
  expect told.count("(flowered)") + told.count("(flowered in year ") == most
}

test "each verdict has its band" {
  (count, word) = each(
    (126, "no complaints"),
    (125, "concede"),
    (101, "concede"),
    (100, "adequate"),
    (75, "adequate"),
    (74, "viewing"),
    (34, "viewing"),
    (33, "donations"),
  )
  expect verdict(count, 100).contains(word)
}

// Either it's all there, or it says where whole years were left out.
fn expect_summary(lines: [Text], told: Chronicle) {
  (start, end) = unwrapped(lines).cut_text(" ... (and so on: see the full record) ")
  if end is some(rest) {
    expect told.summary().starts_with("{start} Year ") and told.summary().ends_with(rest)
    expect rest.starts_with("Year ")
  } else {
    expect start == told.summary()
  }
}

test "the final report's news, figures and grain are the model's" (seed: u64, whim: u64) {
  var lost_before = 0
  (game, model) = play_both(seed, whim, (_, plain) => {
    if plain.season == 39 { lost_before = plain.count(:ground) }
  })

  skies = weather.decade(seed)
  lines = final_report(game)
  accounts = after_the_news(lines)
  count = model.flowerings.size
  par = rival.play(seed).flowerings.size
  [wisp, tank, diva, jewel] = [Species.wisp, :tank, :diva, :jewel].map(species => {
    model.flowerings.count(it => it == species)
  })[..] else panic("there are four")

  expect screen.fits(lines)
  expect lines[0].starts_with("== TEN YEARS' ACCOUNTS, SEED {seed} =")
  expect lines[0].ends_with("= {count.with_noun("flowering")} ==")
  expect unwrapped(lines[1..lines.size - accounts.size])
    == chronicle.news(model, skies[39], model.count(:ground) - lost_before)
  expect accounts[..4] == [
    "Flowerings: wisp {wisp}, tank {tank}, diva {diva}, jewel {jewel}. The moss abstained.",
    "The fig next door, run by the manual in the same weather, had {par}.",
    verdict(count, par),
    chronicle.books(model),
  ]

  best = chronicle.best_number(model, skies)
  told = Chronicle(model.specks[best - 1], skies)
  expect accounts[5].starts_with("== YOUR MOST DISTINGUISHED GRAIN =")
  expect accounts[5].ends_with("= no. {best} ==") and accounts[6] == told.honors()
  expect_summary(accounts[7..accounts.size - 2], told)

  // Few careers are too long for the screen, so this tries one with less room.
  expect_summary(roll_of_honor(game, 5)[2..], told)
}

// Tanks on every floor but the foot, pruned in turn. The frog gives their grains long careers.
fn play_with_tanks(seed: u64) -> Game {
  var game = Game(seed)
  flats = Flat.all[..10]
  for season in 0..weather.seasons {
    for flat in flats {
      game.give_order(:house(:tank, flat)) catch _ {}
    }

    for turn in 0..2 {
      game.give_order(:prune(flats[(2 * season + turn) % 10])) catch _ {}
    }

    game.pass_season()
  }

  game
}

test "a summary that's too long for the screen isn't cut in the middle of a year" {
  told = unwrapped(final_report(play_with_tanks(97)))
  fourth_year = "Year 4 tank, briefly a frog, tank (flowered), tank (flowered), tank (flowered)"

  expect told.contains(fourth_year) or not told.contains("Year 4")
  expect told.contains("(and so on: see the full record) Year ")
}

test "when room runs short, it's the summary that gives way and not the news" {
  game = play_with_tanks(97)
  lines = final_report(game)

  expect screen.fits(lines) and lines.has("...       (and so on: see the full record)")
  expect lines[1..lines.size - after_the_news(lines).size] == report.last_season(game)
}
