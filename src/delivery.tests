test "every color comes in about equal numbers" (seed: u32) {
  var rng = random.new(seed)
  delivery = Delivery(edit rng)
  var counts = Map<Color, Int>()
  for _ in 0..2000 { counts.increment(delivery.next_bead(1, edit rng).color) }
  for color in Color.all { expect 280 < counts[color] < 520 }
}

test "a shape mostly has its own color, but not always" {
  var rng = random.new(1)
  delivery = Delivery { families: [Family { shape: :disc, scale_percent: 100, color: :blue }] }
  var blue_count = 0
  for _ in 0..1000 {
    disc = delivery.next_bead(1, edit rng)
    expect 18 <= disc.thickness <= 25 and disc.width >= 53
    if disc.color is :blue { blue_count += 1 }
  }

  expect 900 < blue_count < 970
}

test "a color has different shapes in different deliveries" {
  var rng = random.new(1), shapes = Set<Shape>()
  for _ in 0..60 { shapes.add(Delivery(edit rng).families[0].shape) }
  expect shapes.size == Shape.all.size
}
