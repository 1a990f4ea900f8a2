// Small trials for the tests, with the example's stocks and pipettes.
import ./example
import ./trial {
  Bath, Beakers, GramsPerLiter, Ingredient, Milliliters, Name, Percent, Pipette, Stock, Trial,
}

// This is larger and coarser than any of the example's pipettes.
pub const cylinder = Pipette {
  name: "Cylinder",
  smallest: 50,
  largest: 500,
  step: 5,
  tolerance: 2.5,
}

// With 5 g of fabric, 1 % of Gelb or Rot is 5 mL of its stock.
pub fn bath_of(dyes: [(Name, Percent)], volume: Milliliters = 100, name: Name = "A") -> Bath {
  recipe = dyes.map(((dye, percent)) => Ingredient { name: dye, amount: :percent(percent) })
  Bath { name, fabric: 5, volume, recipe }
}

pub fn trial_of(baths: [Bath]) -> Trial { Trial { ..example.trial(), baths } }

pub const trade_dyes: List<(Name, Percent)> = [
  ("Remazol Brillantgelb 4GL gran 150%", 0.012),
  ("Remazol Brillantrot F3B gran", 0.009),
  ("Remazol Brillantblau R spez.", 0.02),
]

// One bath of 5.03 g in 100 mL, with a stock of 10 g/L for each of its dyes.
pub fn hellgrau(dyes: [(Name, Percent)]) -> Trial {
  bath = Bath { ..bath_of(dyes, name: "Hellgrau"), fabric: 5.03 }
  Trial { ..trial_of([bath]), stocks: dyes.map(((dye, _)) => Stock { name: dye, strength: 10 }) }
}

// Adds auxiliaries to the bath's recipe, in g/L.
pub fn with_auxiliaries(take bath: Bath, auxiliaries: [(Name, GramsPerLiter)]) -> Bath {
  for (name, per_liter) in auxiliaries {
    bath.recipe.push(Ingredient { name, amount: :grams_per_liter(per_liter) })
  }

  bath
}

pub fn reactive(baths: [Bath]) -> Trial {
  stocks: List<Stock> = [
    Stock { name: "Rot", strength: 10 },
    Stock { name: "Salz", strength: 200, kind: :auxiliary },
    Stock { name: "Soda", strength: 100, kind: :auxiliary, minutes: 30 },
    Stock { name: "Netzer", strength: 100, kind: :auxiliary },
    Stock { name: "Säure", strength: 100, kind: :auxiliary, minutes: 45 },
  ]
  Trial { ..trial_of(baths), stocks }
}

// 2 % Rot at 1:20, with salt and soda.
pub fn bath_a() -> Bath {
  with_auxiliaries(Bath { ..bath_of([("Rot", 2)]), ratio: 20 }, [("Salz", 50), ("Soda", 20)])
}

// 4 % Rot in 100 mL, with soda.
pub fn bath_b() -> Bath {
  with_auxiliaries(bath_of([("Rot", 4)], name: "B"), [("Soda", 10)])
}

// Bath A with a plain volume of 100 mL, and only the stocks that it needs.
pub fn only_a() -> Trial {
  trial = reactive([Bath { ..bath_a(), ratio: none }])
  Trial { ..trial, stocks: trial.stocks[..3] }
}

pub fn in_beakers(beakers: Beakers, bath: Bath) -> Bath { Bath { ..bath, beakers } }
