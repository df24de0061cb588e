// The report that ends the decade.
import ./game { Game }
import ./ranking
import ./report
import ./rival
import ./screen { Lines }
import ./species { Species }
import ./summary

pub fn final_report(game: Game) -> Lines {
  claim result.size <= 23

  count = game.flowerings.size
  par = rival.play(game.seed).flowerings.size
  comparison = "The fig next door, run by the manual in the same weather, had {par}."
  heading = screen.heading("Ten years' accounts, seed {game.seed}", count.with_noun("flowering"))
  accounts: Lines = [by_species(game), comparison, verdict(count, par), report.books(game.building)]
  top = [heading] + report.last_season(game) + accounts + [""]
  bottom: Lines = ["", "Type grain for its full record, retry for the same weather again, or quit."]
  top + roll_of_honor(game, screen.height - top.size - bottom.size) + bottom
}

fn by_species(game: Game) -> Text {
  counts = Species.all.filter(species => species.bloom() is not none).map(species => {
    "{species.name} {game.flowerings.count(it => it == species)}"
  })

  "Flowerings: {counts.join(", ")}. The moss abstained."
}

fn verdict(count: Size, par: Size) -> Str {
  if count * 4 > par * 5 {
    "The tenants have no complaints, and have written to say how odd it feels."
  } else if count > par {
    "The tenants concede that it could have been worse. The fig is not speaking."
  } else if count * 4 >= par * 3 {
    "The tenants describe your administration as damp but adequate."
  } else if count * 3 >= par {
    "The tenants have been seen viewing flats in the fig."
  } else {
    "The ground thanks you for your many generous donations."
  }
}

fn roll_of_honor(game: Game, room: Int) -> Lines {
  grains = game.building.ledger.grains
  best = ranking.most_distinguished(grains) else panic("dust lands in every Great Rains")
  opening: Lines = [
    screen.heading("Your most distinguished grain", "no. {best + 1}"),
    "{ranking.honors(grains[best])}.",
  ]

  opening + summary.by_year(grains[best], room - opening.size)
}
