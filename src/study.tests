const beads: List<Bead> = [
  Bead { length: 60, width: 60, thickness: 20, color: :blue, delivery: 1 },
  Bead { length: 31, width: 30, thickness: 29, color: :red, delivery: 1 },
  Bead { length: 62, width: 58, thickness: 18, color: :blue, delivery: 1 },
]

test "purity is rounded down" {
  expect colors(beads) == ["    2 blue   66%", "    1 red    33%"]
  expect colors([]).is_empty()
}

test "a sample lists real beads" {
  expect sample("jar", beads[..2], 1).lines() == [
    "  color     length     width thickness roundness",
    "  blue         6.0       6.0       2.0        33",
    "  red          3.1       3.0       2.9        93",
  ]
}

test "a chart shows the gaps between shapes" {
  expect chart("jar", beads, 1, :thickness).lines()[1..5] == [
    "    1.8-2.0 |BB",
    "    2.1-2.3 |",
    "    2.4-2.6 |",
    "    2.7-2.9 |R",
  ]
  expect chart("jar", [], 1, :width) == "There's nothing to chart."
}

test "a chart of roundness stops at 100" {
  ball = Bead { length: 30, width: 30, thickness: 30, color: :green, delivery: 1 }
  expect chart("jar", [ball], 1, :roundness).lines()[1] == "        100 |G"
}

test "a chart has a letter for each of the newest beads" (pile: List<Bead>, measure: Measure) {
  bars = chart("jar", pile, 1, measure).lines().filter_map(line => line.cut('|').1)
  expect bars.sum(bar => bar.size) == min(pile.size, chart_size)
}

test "a sample and a chart leave out the oldest beads" {
  (old_one, new_one) = (beads[0], beads[1])
  expect sample("jar", [old_one] + List.filled(12, new_one), 1).count("red") == 12
  expect chart("jar", [old_one] + List.filled(100, new_one), 1, :width).lines()[1..]
    == ["    3.0-3.2 |{"R".repeat(100)}"]
}

test "old beads are marked, and the warning comes last" {
  mix = beads + beads.map(one => Bead { ..one, delivery: 2 })[..2]
  expect sample("jar", mix[2..], 2).lines()[1..] == [
    "  blue         6.2       5.8       1.8        29  old",
    "  blue         6.0       6.0       2.0        33",
    "  red          3.1       3.0       2.9        93",
    "Rows marked old are from an earlier delivery: 1 of 3. To clear them out: tip jar scrap",
    "That dumps any fresh ones too, and adds to the bill.",
  ]

  green = Bead { ..beads[0], color: :green }
  expect chart("jar", mix + [green], 2, :thickness).lines()[1..] == [
    "    1.8-2.0 |gBbb",
    "    2.1-2.3 |",
    "    2.4-2.6 |",
    "    2.7-2.9 |Rr",
    "That's only a few. Collect more in a bin, and chart that.",
    "Small letters are from an earlier delivery: 4 of 6. To clear them out: tip jar scrap",
    "That dumps any fresh ones too, and adds to the bill.",
  ]
}
