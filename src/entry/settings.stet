// The settings' dialog.
part of entry

table SettingsField | empty: Field {
  allowed_error     | Field { label: "Allowed error", unit: "%" }
  largest_batch     | Field { label: "Largest batch", unit: "mL" }
  spare             | Field { label: "Spare", unit: "mL" }
  auxiliary_error   | Field { label: "Allowed error for auxiliaries", unit: "%" }
}

fn settings_fields(settings: Settings) -> List<Field> {
  SettingsField.all.map(field => Field { ..field.empty, text: settings_text(settings, field) })
}

fn settings_text(settings: Settings, field: SettingsField) -> Text {
  match field {
    :allowed_error => number(settings.allowed_error)
    :largest_batch => vessel_text(settings.largest_batch)
    :spare => number(settings.spare)
    :auxiliary_error => number(settings.auxiliary_error)
  }
}

fn Entry.settings(self) -> Settings {
  claim if succeeds {
    @says<TwoPlaces>(Int(SettingsField.allowed_error), result.allowed_error.units)
      and @says<ThreePlaces>(Int(SettingsField.largest_batch), result.largest_batch.units)
      and @says<ThreePlaces>(Int(SettingsField.spare), result.spare.units)
      and @says<TwoPlaces>(Int(SettingsField.auxiliary_error), result.auxiliary_error.units)
  }

  Settings {
    allowed_error: @limit(Int(SettingsField.allowed_error)),
    largest_batch: @vessel(Int(SettingsField.largest_batch)),
    spare: SpareMilliliters.units(@units<ThreePlaces>(Int(SettingsField.spare), 0, 5000)),
    auxiliary_error: @limit(Int(SettingsField.auxiliary_error)),
  }
}

fn Entry.limit(self, at: Size) -> ErrorPercent {
  ErrorPercent.units(@units<TwoPlaces>(at, 0.01, 50))
}
