const beads: List<Bead> = [
  Bead { length: 60, width: 60, thickness: 20, color: :blue },
  Bead { length: 31, width: 30, thickness: 29, color: :red },
  Bead { length: 62, width: 58, thickness: 18, color: :blue },
]

test "purity is rounded down" {
  expect colors(beads) == ["    2 blue   66%", "    1 red    33%"]
  expect colors([]).is_empty()
}

test "a sample lists real beads" {
  expect sample(beads[..2]).lines() == [
    "  color     length     width thickness roundness",
    "  blue         6.0       6.0       2.0        33",
    "  red          3.1       3.0       2.9        93",
  ]
}

test "a chart shows the gaps between shapes" {
  expect chart(beads, :thickness).lines()[1..5] == [
    "    1.8-2.0 |BB",
    "    2.1-2.3 |",
    "    2.4-2.6 |",
    "    2.7-2.9 |R",
  ]
  expect chart([], :width) == "There's nothing to chart."
}

test "a chart of roundness stops at 100" {
  ball = Bead { length: 30, width: 30, thickness: 30, color: :green }
  expect chart([ball], :roundness).lines()[1] == "        100 |G"
}

test "a chart has a letter for each of the newest beads" (pile: List<Bead>, measure: Measure) {
  bars = chart(pile, measure).lines().filter_map(line => line.cut('|').1)
  expect bars.sum(bar => bar.size) == min(pile.size, chart_size)
}

test "a sample and a chart leave out the oldest beads" {
  (old_one, new_one) = (beads[0], beads[1])
  expect sample([old_one] + List.filled(12, new_one)).count("red") == 12
  expect chart([old_one] + List.filled(100, new_one), :width).lines()[1..]
    == ["    3.0-3.2 |{"R".repeat(100)}"]
}
