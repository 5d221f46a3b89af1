// The necklace makers' orders.
must only panic explicitly

import random { Rng }
import ./bead { Bead, Color }

const open_order_count = 3
const shakes_per_order = 300
const purities = [60, 70, 80, 85]
const makers: List<Text> = ["Amara", "Bozena", "Chiyo", "Dario", "Esi", "Farid", "Greta", "Huan"]

// Asks for `count` beads of one color, which make up at least `purity` percent of what's handed
// over.
pub data Order { maker: Text, color: Color, count: Int, purity: Int, due: Int }
  where 1 <= count <= 200 and 50 <= purity <= 100

pub fn Order.pay(self) -> Int { @count * (@purity - 40) / 10 }

pub spec fn Order.is_met_by(self, beads: [Bead]) -> Bool {
  wanted = beads.count(bead => bead.color == @color)
  wanted >= @count and wanted * 100 >= @purity * beads.size
}

// An order goes by colors alone, so old beads are as good as fresh ones.
pub proof fn only_colors_count(order: Order, a: [Bead], b: [Bead]) {
  require a.size == b.size and every i in 0..a.size { a[i].color == b[i].color }
  claim order.is_met_by(a) == order.is_met_by(b)
}

pub type Shortfall =
  | too_few(color: Color, found: Int, needed: Int)
  | impure(color: Color, found: Int, needed: Int)

pub fn Order.shortfall(self, beads: [Bead]) -> Shortfall? {
  claim (result is none) == @is_met_by(beads)

  found = bead.count_color(beads, @color)
  if found < @count { return :too_few(@color, found, @count) }
  purity = bead.purity(beads, @color)
  if purity < @purity { :impure(@color, purity, @purity) } else { none }
}

// The open orders, by number.
pub type Board { pub readonly orders: Map<Int, Order> = Map(), pub readonly next_number: Int = 1 }
  claim every number, _ in @orders { number < @next_number }

// Whether each open order was already open, or has a number that had never been used.
pub spec fn Board.reopens_nothing_since(self, before: Board) -> Bool {
  @next_number >= before.next_number
    and every number, _ in @orders { before.orders.has(number) or number >= before.next_number }
}

// Whether each order that was open, and isn't due yet, is still open on the same terms.
pub spec fn Board.keeps_orders_of(self, before: Board, now: Int) -> Bool {
  every number, order in before.orders { order.due <= now or @orders.get(number) == order }
}

// Whether each order that wasn't open before is due in 300 to 449 shakes.
pub spec fn Board.allows_time_since(self, before: Board, now: Int) -> Bool {
  every number, order in @orders { before.orders.has(number) or 300 <= order.due - now <= 449 }
}

pub spec fn Board.has_nothing_due(self, now: Int) -> Bool {
  every _, order in @orders { order.due > now }
}

pub fn Board.new() -> Board { Board {} }

// Posts an order if there's room for one, and returns its number. Open orders differ in color.
pub fn Board.post(edit self, now: Size, edit rng: Rng) -> Int? {
  claim @reopens_nothing_since(old self)
  claim (result is none) == ((old @orders).size >= 3)
  claim if result is some(number) {
    @orders.get(number) is some(order) and 300 <= order.due - now <= 449
  }

  if @orders.size >= open_order_count { return none }
  free_colors = Color.all.filter(color => not @orders.any((_, order) => order.color == color))
  number = @next_number
  @orders[number] = Order {
    maker: makers[rng.below(makers.size)],
    color: free_colors[rng.below(free_colors.size)],
    count: 10 * rng.between(3, 9),
    purity: purities[rng.below(purities.size)],
    due: now + shakes_per_order + rng.below(shakes_per_order / 2),
  }

  @next_number += 1
  number
}

pub fn Board.close(edit self, number: Int) { @orders.retain((other, _) => other != number) }

// Takes down the orders whose time is up, and returns their numbers.
pub fn Board.expire(edit self, now: Int) -> List<Int> {
  expired = @orders.keys().filter(number => @orders[number].due <= now)
  @orders.retain((_, order) => order.due > now)
  expired
}
