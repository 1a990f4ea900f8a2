// Small trials for the tests, with the example's stocks and pipettes.
import ./example
import ./trial { Bath, Ingredient, Milliliters, Name, Percent, Trial }

// With 5 g of fabric, 1 % of Gelb or Rot is 5 mL of its stock.
pub fn bath_of(dyes: [(Name, Percent)], volume: Milliliters = 100, name: Name = "A") -> Bath {
  recipe = dyes.map(((dye, percent)) => Ingredient { dye, percent })
  Bath { name, fabric: 5, volume, recipe }
}

pub fn trial_of(baths: [Bath]) -> Trial { Trial { ..example.trial(), baths } }
