import ./example

test "2 % on 5 g of fabric is 10 mL of a 10 g/L stock" {
  bath = Bath { name: "A", fabric: 5, volume: 100, recipe: [] }
  stock = Stock { name: "Rot", strength: 10 }
  ideal = bath.ideal_microliters(Ingredient { name: "Rot", amount: :percent(2) }, stock)
  expect (ideal - 10_000.0).abs() < 0.000001
}

test "50 g/L in 100 mL is 25 mL of a 200 g/L stock, whatever the fabric" (fabric: Grams) {
  bath = Bath { name: "A", fabric, volume: 100, recipe: [] }
  stock = Stock { name: "Salz", strength: 200, kind: :auxiliary }
  ideal = bath.ideal_microliters(Ingredient { name: "Salz", amount: :grams_per_liter(50) }, stock)
  expect (ideal - 25_000.0).abs() < 0.000001
}

test "a dye is listed once, even if its stock is gone" {
  var trial = example.trial()
  trial.stocks[0] = Stock { name: "Rot", strength: 1 }
  expect trial.dyes() == ["Rot", "Blau", "Gelb"]
  expect trial.name_clash() is none
}

test "names that differ only in case clash" {
  var trial = example.trial()
  trial.baths[0].name = "ROSÉ"
  expect trial.name_clash() == "Two baths can't both be called Rosé."
}

test "a pipette, a stock or a recipe's dye can't be listed twice" {
  var trial = example.trial()
  trial.baths[0].recipe.push(Ingredient { name: "Rot", amount: :percent(1) })
  expect trial.name_clash() == "Bath Elfenbein can't have Rot twice."
  trial.stocks.push(Stock { name: "Rot", strength: 10 })
  expect trial.name_clash() == "The stock Rot 10 g/L can't be listed twice."
  trial.pipettes[0].name = "Glass 10"
  expect trial.name_clash() == "Two pipettes can't both be called Glass 10."
}

test "a name has one kind and one time" {
  var trial = example.trial()
  trial.stocks.push(Stock { name: "Soda", strength: 100, kind: :auxiliary, minutes: 30 })
  trial.stocks.push(Stock { name: "Soda", strength: 200, kind: :auxiliary })
  expect trial.name_clash() == "The stocks of Soda can't have different times."
  trial.baths[0].recipe.push(Ingredient { name: "SODA", amount: :percent(1) })
  expect trial.name_clash() == "SODA can't be an auxiliary, since bath Elfenbein has it as a dye."
}

test "a scale begins and ends on a step" {
  expect is_scale(0.1, 1, 0.01) and is_scale(10, 10, 10)
  expect not is_scale(0.15, 1, 0.1) and not is_scale(0.1, 1.05, 0.1) and not is_scale(2, 1, 1)
}
