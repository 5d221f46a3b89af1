// Ways to look closely at the beads in a part, and so learn which shapes carry which colors.
import ./bead { Bead, Color, millimeters }

const sample_size = 12
const chart_size = 100
const few_beads = 30

// `step` is how much of the measure one row of a chart covers.
pub table Measure | step: Int {
  length          | 5
  width           | 3
  thickness       | 3
  roundness       | 5
}

fn Measure.of(self, bead: Bead) -> Int {
  match self {
    :length => bead.length
    :width => bead.width
    :thickness => bead.thickness
    :roundness => bead.roundness()
  }
}

fn Measure.label(self, value: Int) -> Text {
  if self is :roundness { "{value}" } else { millimeters(value) }
}

// Shows each color's count and purity, the commonest first.
pub fn colors(beads: [Bead]) -> List<Text> {
  Color.all
    .filter(color => bead.count_color(beads, color) > 0)
    .sorted_by(color => -bead.count_color(beads, color))
    .map(color => {
      count = "{bead.count_color(beads, color)}".pad_start(3)
      "  {count} {color.name.pad_end(5)} {"{bead.purity(beads, color)}".pad_start(3)}%"
    })
}

// Returns a heading, and a row of measurements for each bead.
pub fn measurements(beads: [Bead]) -> List<Text> {
  var lines: List<Text> = [
    "  color {Measure.all.map(measure => measure.name.pad_start(10)).join("")}",
  ]
  for one in beads {
    cells = Measure.all.map(measure => measure.label(measure.of(one)).pad_start(10))
    lines.push("  {one.color.name.pad_end(6)}{cells.join("")}")
  }

  lines
}

// Shows a part's newest few beads, with their measurements, and marks the old ones.
pub fn sample(name: Str, beads: [Bead], current_delivery: Int) -> Text {
  if beads.is_empty() { return "There's nothing to sample." }
  shown = beads.last_items(sample_size)
  var lines = measurements(shown)
  for at, one in shown {
    if one.is_old(current_delivery) { lines[at + 1].add("  old") }
  }

  lines.join("\n") + warning("Rows marked old", name, shown, current_delivery)
}

// Draws a histogram of a part's newest beads, in which each is its color's initial.
pub fn chart(name: Str, beads: [Bead], current_delivery: Int, measure: Measure) -> Text {
  shown = beads.last_items(chart_size)
  rows = shown.map(one => measure.of(one) / measure.step)
  first_row = rows.min() else return "There's nothing to chart."
  last_row = rows.max() else panic("there's a first row")
  var lines: List<Text> = [
    "The {measure} of the newest {shown.size.with_noun("bead", "beads")} (Red, Amber, Green, Blue, White):",
  ]
  for row in first_row..=last_row {
    here = shown.filter(one => measure.of(one) / measure.step == row)
    bar = Color.all.map(color => letters(here, color, current_delivery))
    low = row * measure.step
    high = low + measure.step - 1
    is_ball = measure is :roundness and low == 100  // Nothing is rounder.
    range = if is_ball { "100" } else { "{measure.label(low)}-{measure.label(high)}" }
    lines.push("{range.pad_start(11)} |{bar.join("")}")
  }

  if shown.size < few_beads {
    lines.push("That's only a few. Collect more in a bin, and chart that.")
  }

  lines.join("\n") + warning("Small letters", name, shown, current_delivery)
}

// Returns a capital for each of the color's fresh beads, and then a small letter for each old one.
fn letters(beads: [Bead], color: Color, current_delivery: Int) -> Text {
  old_count = beads.count(one => one.color == color and one.is_old(current_delivery))
  initial = color.name[..1]
  initial.upper_ascii().repeat(bead.count_color(beads, color) - old_count)
    + initial.repeat(old_count)
}

// Old beads would teach a player the wrong shapes, so a warning comes last if any are shown.
fn warning(marks: Str, name: Str, shown: [Bead], current_delivery: Int) -> Text {
  old_count = shown.count(one => one.is_old(current_delivery))
  if old_count == 0 { return "" }
  "\n{marks} are from an earlier delivery: {old_count} of {shown.size}. To clear them out: tip {name} scrap"
    + "\nThat dumps any fresh ones too, and adds to the bill."
}
