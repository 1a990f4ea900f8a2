test "any trial reads back as it was saved" (trial: Trial) {
  expect json.decode_saved<Trial>(contents(trial)) == trial
}
