const order = Order { maker: "Esi", color: :red, count: 40, purity: 80, due: 100 }

fn mix(red_count: Int, blue_count: Int) -> List<Bead> {
  red = Bead { length: 30, width: 30, thickness: 30, color: :red, delivery: 1 }
  List.filled(red_count, red) + List.filled(blue_count, Bead { ..red, color: :blue })
}

test "an order is met at exactly its count and purity, and not one bead short" {
  expect order.shortfall(mix(40, 10)) is none
  expect order.shortfall(mix(39, 1)) == :too_few(:red, 39, 40)
  expect order.shortfall([]) == :too_few(:red, 0, 40)
  expect order.shortfall(mix(40, 11)) == :impure(:red, 78, 80)
  expect order.shortfall(mix(159, 40)) == :impure(:red, 79, 80)  // It's 79.9%.
}

test "the board holds three orders of different colors" (seed: u32) {
  var board = Board(), rng = random.new(seed)
  for number in 1..=3 { expect board.post(0, edit rng) == number }
  expect board.post(0, edit rng) is none
  board.close(2)
  expect board.post(0, edit rng) == 4
  expect Set.of(board.orders.values().map(open => open.color)).size == 3
}

test "an order expires on the shake when it's due" {
  var board = Board(), rng = random.new(1)
  expect board.post(0, edit rng) == 1
  due = board.orders[1].due
  expect board.expire(due - 1).is_empty()
  expect board.expire(due) == [1] and board.orders.is_empty()
}
