// A pipette's dialog.
part of entry

table PipetteField | empty: Field {
  name             | Field { label: "Name" }
  smallest         | Field { label: "Smallest volume", unit: "mL" }
  largest          | Field { label: "Largest volume", unit: "mL" }
  step             | Field { label: "Scale step", unit: "mL" }
  tolerance        | Field { label: "Tolerance", unit: "± mL" }
}

fn pipette_fields(pipette: Pipette) -> List<Field> {
  PipetteField.all.map(field => Field { ..field.empty, text: pipette_text(pipette, field) })
}

fn pipette_text(pipette: Pipette, field: PipetteField) -> Text {
  match field {
    :name => pipette.name
    :smallest => number(pipette.smallest)
    :largest => number(pipette.largest)
    :step => number(pipette.step)
    :tolerance => number(pipette.tolerance)
  }
}

fn Entry.pipette(self, pipettes: [Pipette]) -> Pipette {
  claim if succeeds {
    @says<ThreePlaces>(Int(PipetteField.smallest), result.smallest.units)
      and @says<ThreePlaces>(Int(PipetteField.largest), result.largest.units)
      and @says<ThreePlaces>(Int(PipetteField.step), result.step.units)
      and @says<FourPlaces>(Int(PipetteField.tolerance), result.tolerance.units)
  }

  name = @name(pipettes.map(pipette => pipette.name))
  smallest = @volume(Int(PipetteField.smallest))
  largest = @volume(Int(PipetteField.largest))
  step = @volume(Int(PipetteField.step))
  tolerance = Tolerance.units(@units<FourPlaces>(Int(PipetteField.tolerance), 0, 5000))
  if smallest > largest {
    message = "The largest volume can't be less than the smallest."
    fail Mistake { field: Int(PipetteField.largest), message }
  }

  if not trial.is_scale(smallest, largest, step) {
    message = "Both ends of the range have to be multiples of the step."
    fail Mistake { field: Int(PipetteField.step), message }
  }

  Pipette { name, smallest, largest, step, tolerance }
}
