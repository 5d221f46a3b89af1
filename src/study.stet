// Ways to look closely at the beads in a part, and so learn which shapes carry which colors.
import ./bead { Bead, Color, millimeters }

const sample_size = 12
const chart_size = 100
const few_beads = 30

// `step` is how much of the measure one row of a chart covers.
pub table Measure | step: Int {
  length          | 5
  width           | 3
  thickness       | 3
  roundness       | 5
}

fn Measure.of(self, bead: Bead) -> Int {
  match self {
    :length => bead.length
    :width => bead.width
    :thickness => bead.thickness
    :roundness => bead.roundness()
  }
}

fn Measure.label(self, value: Int) -> Text {
  if self is :roundness { "{value}" } else { millimeters(value) }
}

// Shows each color's count and purity, the commonest first.
pub fn colors(beads: [Bead]) -> List<Text> {
  Color.all
    .filter(color => bead.count_color(beads, color) > 0)
    .sorted_by(color => -bead.count_color(beads, color))
    .map(color => {
      count = "{bead.count_color(beads, color)}".pad_start(3)
      "  {count} {color.name.pad_end(5)} {"{bead.purity(beads, color)}".pad_start(3)}%"
    })
}

// Shows the newest few beads, with their measurements.
pub fn sample(beads: [Bead]) -> Text {
  if beads.is_empty() { return "There's nothing to sample." }
  var lines: List<Text> = [
    "  color {Measure.all.map(measure => measure.name.pad_start(10)).join("")}",
  ]
  for one in beads.last_items(sample_size) {
    cells = Measure.all.map(measure => measure.label(measure.of(one)).pad_start(10))
    lines.push("  {one.color.name.pad_end(6)}{cells.join("")}")
  }

  lines.join("\n")
}

// Draws a histogram of the newest beads, in which each is its color's initial.
pub fn chart(beads: [Bead], measure: Measure) -> Text {
  shown = beads.last_items(chart_size)
  rows = shown.map(one => measure.of(one) / measure.step)
  first_row = rows.min() else return "There's nothing to chart."
  last_row = rows.max() else panic("there's a first row")
  var lines: List<Text> = [
    "The {measure} of the newest {shown.size.with_noun("bead", "beads")} (Red, Amber, Green, Blue, White):",
  ]
  for row in first_row..=last_row {
    here = shown.filter(one => measure.of(one) / measure.step == row)
    bar = Color.all.map(
      color => color.name[..1].upper_ascii().repeat(bead.count_color(here, color))
    )
    low = row * measure.step
    high = low + measure.step - 1
    is_ball = measure is :roundness and low == 100  // Nothing is rounder.
    range = if is_ball { "100" } else { "{measure.label(low)}-{measure.label(high)}" }
    lines.push("{range.pad_start(11)} |{bar.join("")}")
  }

  if shown.size < few_beads {
    lines.push("That's only a few. Collect more in a bin, and chart that.")
  }

  lines.join("\n")
}
