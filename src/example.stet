// A trial to try the form with: three dyes, in shades from very pale to deep.
import ./trial { Bath, Ingredient, Name, Percent, Pipette, Stock, Trial }

pub fn trial() -> Trial {
  Trial {
    baths: [
      swatch("Elfenbein", [("Gelb", 0.004), ("Rot", 0.0006)]),
      swatch("Rosé", [("Gelb", 0.002), ("Rot", 0.035)]),
      swatch("Hellgrau", [("Gelb", 0.012), ("Rot", 0.009), ("Blau", 0.02)]),
      swatch("Lindgrün", [("Gelb", 0.25), ("Blau", 0.015)]),
      swatch("Oliv", [("Gelb", 1.2), ("Rot", 0.27), ("Blau", 0.655)]),
      swatch("Marine", [("Rot", 0.8), ("Blau", 4.5)]),
    ],
    stocks: [
      Stock { name: "Gelb", strength: 10 },
      Stock { name: "Rot", strength: 10 },
      Stock { name: "Blau", strength: 20 },
    ],
    pipettes: [
      Pipette { name: "P1000", smallest: 0.1, largest: 1, step: 0.01, tolerance: 0.006 },
      Pipette { name: "Glass 10", smallest: 1, largest: 10, step: 0.1, tolerance: 0.05 },
      Pipette { name: "Dispenser", smallest: 10, largest: 100, step: 1, tolerance: 0.3 },
    ],
  }
}

fn swatch(name: Name, dyes: [(Name, Percent)]) -> Bath {
  recipe = dyes.map(((dye, percent)) => Ingredient { name: dye, amount: :percent(percent) })
  Bath { name, fabric: 5, volume: 100, recipe }
}
