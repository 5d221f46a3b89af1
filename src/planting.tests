// Beads of chosen colors, for the tests that can't wait for a delivery to bring them.
import ./bead { Bead, Color }
import ./command { Action }
import ./machine { Machine }
import ./play
import ./workshop { Workshop }

// Pours a bead of each of these colors into the hopper. They all have the same shape.
pub fn plant_beads(edit machine: Machine, colors: [Color]) {
  for color in colors {
    machine.pour(Bead { length: 30, width: 30, thickness: 30, color, delivery: 1 })
  }
}

// Fills the first open order with beads that are made for it. That takes a tip of the hopper into
// the scrap, and another into a bin.
pub fn sell_planted_beads(edit workshop: Workshop) {
  (number, order) = workshop.board.orders.map((number, order) => (number, copy order))[0]
  _ = play.act(edit workshop, :tip("hopper", :scrap))
  plant_beads(edit workshop.machine, List.filled(order.count, order.color))
  for action in [
    Action.build("jar", :bin),
    :tip("hopper", :part("jar")),
    :fill(number, Set.of(["jar"])),
    :remove("jar"),
  ] {
    _ = play.act(edit workshop, action)
  }
}
