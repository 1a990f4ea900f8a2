// The preparation sheet, in working order.
import unicode
import unicode/wrapping
import ./accuracy
import ./measure { Transfer }
import ./plan { Dilution, Dose, Filling, Plan, Solution }
import ./schedule
import ./trial { Bath, Beakers, Minutes }
import ./wording { label, milliliters, number }

// Paragraphs are wrapped to fit both a page and the screen.
const width = 74.0

pub type Kind = heading | subheading | warning | plain
pub data Line { kind: Kind, text: Text }

// A row that's ticked off once for each beaker that gets it.
data Step { beakers: Beakers, cells: List<Text> }

pub type Sheet { pub readonly lines: List<Line>, sections: Int }

pub fn Sheet.new(plan: Plan) -> Sheet {
  var sheet = Sheet { lines: [], sections: 0 }
  sheet.add(:heading, "DYE TRIAL PIPETTING SHEET")
  sheet.add(:plain, "{wording.summary(plan)}. {wording.limits(plan.trial)}")
  sheet.add_refusals(plan)
  if plan.draft.outcomes.any(outcome => outcome is :made(_)) {
    sheet.add_stocks(plan)
    sheet.add_dilutions(plan)
    sheet.add_baths(plan)
    sheet.add_later_additions(plan)
    sheet.add_errors(plan)
  }

  sheet
}

pub fn Sheet.text(self) -> Text { @lines.map(line => line.text + "\n").join("") }

fn Sheet.add(edit self, kind: Kind, paragraph: Str) {
  tied = with_units_tied(paragraph)
  for text in wrapping.at_spaces(tied, width, word => F64(unicode.display_width(untied(word)))) {
    @lines.push(Line { kind, text: untied(text) })
  }
}

// This stands for a space where no line may break. Unlike a no-break space, it can't be in a name.
const tie = "\x00"

fn with_units_tied(paragraph: Str) -> Text {
  var tied = ""
  for word in paragraph.words() {
    if not tied.is_empty() {
      tied.add(if is_unit(word) { tie } else { " " })
    }

    tied.add(word)
  }

  tied
}

fn untied(text: Str) -> Text { text.replace(tie, " ") }

// It's mL, g, g/L or %, with any punctuation that follows.
fn is_unit(word: Str) -> Bool {
  (letters, _) = unicode.split_prefix_where(word, unicode.is_letter)
  letters is "mL" | "g" or word.starts_with("%")
}

fn Sheet.add_gap(edit self) { @lines.push(Line { kind: :plain, text: "" }) }

fn Sheet.add_table(edit self, rows: [List<Text>], alignments: [unicode.Align]) {
  for row in unicode.format_table(rows, alignments).lines() {
    @lines.push(Line { kind: :plain, text: "  {row}" })
  }
}

fn Sheet.add_section(edit self, title: Str) {
  @sections += 1
  @add_gap()
  @add(:heading, "{@sections}. {title}")
}

fn Sheet.add_refusals(edit self, plan: Plan) {
  for at, bath in plan.trial.baths {
    :refused(problem) = plan.draft.outcomes[at] else continue
    @add_gap()
    @add(:warning, "NOT MADE: {bath.name}. {wording.explanation(plan.trial, bath, problem)}")
  }
}

fn Sheet.add_stocks(edit self, plan: Plan) {
  var rows = List<List<Text>>()
  for index, stock in plan.trial.stocks {
    drawn = plan.draft.drawn_from(Solution { stock: index })
    if drawn > 0 {
      rows.push(["[ ] {stock.label()}", milliliters(drawn), "will be drawn"])
    }
  }

  if rows.is_empty() { return }
  @add_section("SET OUT THE STOCKS")
  @add_gap()
  @add_table(rows, [:left, :right])
}

fn Sheet.add_dilutions(edit self, plan: Plan) {
  if plan.draft.dilutions.is_empty() { return }
  @add_section("MAKE THE DILUTIONS IN THIS ORDER, AND MIX EACH WELL")
  for dilution in plan.draft.dilutions { @add_dilution(plan, dilution) }
}

fn Sheet.add_dilution(edit self, plan: Plan, dilution: Dilution) {
  Dilution { solution, parent, mix, batches } = dilution
  made = milliliters(mix.size * batches)
  drawn = milliliters(plan.draft.drawn_from(solution))
  strength = wording.strength(plan.trial, solution)
  @add_gap()
  @add(:subheading, "{label(plan, solution)} ({strength}): make {made}, use {drawn}")
  if batches > 1 {
    @add(:warning, "Mix this {batches} times, {milliliters(mix.size)} each, and pool the batches.")
  }

  @add_steps(steps(plan, "Water", mix.water) + steps(plan, label(plan, parent), mix.aliquot))
}

fn Sheet.add_baths(edit self, plan: Plan) {
  @add_section("FILL THE BATHS")
  for at, bath in plan.trial.baths {
    if plan.draft.outcomes[at] is :made(filling) { @add_bath(plan, bath, filling) }
  }
}

// The water goes first, so that a small dose isn't left on the wall of an empty beaker.
fn Sheet.add_bath(edit self, plan: Plan, bath: Bath, filling: Filling) {
  var size = "{number(bath.fabric)} g in {milliliters(bath.volume.units)}"
  if bath.beakers > 1 { size = "{bath.beakers} beakers, each {size}" }
  if bath.ratio is some(ratio) { size.add(", liquor ratio {wording.ratio(ratio)}") }
  error = wording.percent(accuracy.bath_error(plan, bath, filling))
  @add_gap()
  @add(:subheading, "{bath.name}: {size}, expected error {error}")

  water = steps(plan, "Water", filling.water, bath.beakers)
  doses = schedule.doses_at(plan.trial.stocks, filling, 0)
  @add_steps(water + doses.flat_map(dose => dose_steps(plan, dose, bath.beakers)))

  at_start = schedule.starting_volume(plan.trial.stocks, filling)
  if at_start < bath.volume.units {
    subject = if bath.beakers > 1 { "Each" } else { "It" }
    @add(:plain, "{subject} holds {milliliters(at_start)} at the start, and gets the rest later.")
  }
}

fn Sheet.add_later_additions(edit self, plan: Plan) {
  times = schedule.later_times(plan.trial.stocks, plan.draft.outcomes)
  if times.is_empty() { return }
  @add_section("MAKE THE LATER ADDITIONS")
  for minutes in times { @add_additions_at(plan, minutes) }
}

fn Sheet.add_additions_at(edit self, plan: Plan, minutes: Minutes) {
  var rows = List<Step>()
  for at, bath in plan.trial.baths {
    :made(filling) = plan.draft.outcomes[at] else continue
    for dose in schedule.doses_at(plan.trial.stocks, filling, minutes) {
      for step in dose_steps(plan, dose, bath.beakers) {
        rows.push(Step { ..step, cells: [Text(bath.name)] + step.cells })
      }
    }
  }

  @add_gap()
  @add(:subheading, "After {minutes.with_noun("minute", "minutes")}")
  @add_steps(rows, [:left, :left, :right])
}

// A step with fewer tick boxes than another is padded, so that their cells line up.
fn Sheet.add_steps(edit self, rows: [Step], alignments: [unicode.Align] = [:left, :right]) {
  most = rows.map(step => step.beakers).max() else return
  boxed = rows.map(step => [tick_boxes(step.beakers, most) + step.cells[0]] + step.cells[1..])
  @add_table(boxed, alignments)
}

fn tick_boxes(count: Beakers, most: Beakers) -> Text {
  require count <= most

  claim result.bytes.count(byte => byte == '[') == count and result.size == 4 * most

  "[ ] ".repeat(count) + "    ".repeat(most - count)
}

fn dose_steps(plan: Plan, dose: Dose, beakers: Beakers) -> List<Step> {
  steps(plan, label(plan, dose.solution), dose.transfers, beakers)
}

fn steps(plan: Plan, liquid: Str, transfers: [Transfer], beakers: Beakers = 1) -> List<Step> {
  transfers.map(transfer => {
    times = if transfer.times > 1 { "{transfer.times} × " } else { "" }
    pipette = plan.trial.pipettes[transfer.pipette]
    volume = "{times}{milliliters(transfer.volume)}"
    Step { beakers, cells: [liquid, volume, "with {pipette.name}"] }
  })
}

fn Sheet.add_errors(edit self, plan: Plan) {
  columns = wording.dose_columns(plan.trial.uses_auxiliary())
  var rows: List<List<Text>> = [[Text("Bath")] + columns]
  for at, bath in plan.trial.baths {
    :made(filling) = plan.draft.outcomes[at] else continue
    for index, row in wording.dose_rows(plan, bath, filling) {
      rows.push([Text(if index == 0 { bath.name } else { "" })] + row.cells())
    }
  }

  if rows.size == 1 { return }
  @add_section("WHERE THE ERRORS COME FROM")
  @add_gap()
  @add_table(rows, [unicode.Align.left] + wording.dose_alignments)
  @add_gap()
  @add(
    :plain,
    "A bath's expected error is the rounding plus the pipettes' share, for its worst dye.",
  )
  if not plan.draft.dilutions.is_empty() { @add(:plain, wording.star_note) }
}
