// Filling orders, from one bin and from several.
import tasks
import server/scenarios { wait }
import ./helpers {
  ask, expect_accepted, join, lead_reds_to, send, wait_for_shake, with_ann_on_slow_server,
  with_server,
}

test "an order is refused until the beads meet it, and is then paid once" with scenarios {
  with_server(() => {
    join("ann")
    expect send("ann", "orders\n").contains("1: Bozena wants 50 red at 85% purity, for 225 coins")
    expect send("ann", "fill 1 hopper\n") == "Orders are filled from bins, and hopper isn't one.\n"
    expect send("ann", "build bin reds\nfill 1 reds\n")
      .ends_with("has 0 red, and the order needs 50.\n")
    lead_reds_to("reds")
    wait(60s)
    expect send("ann", "fill 1 reds\n")
      == "You filled order 1 from reds. Bozena paid 225 coins, and the till has 225.\n"
    wait(60s)
    expect send("ann", "").starts_with("* New order 4: ")
    expect send("ann", "fill 1 reds\n") == "Order 1 isn't open.\n"
  })
}

test "enough beads of the right color don't fill an order if they're mixed with others"
    with scenarios {
  with_server(() => {
    join("ann")
    expect_accepted(["build bin reds"])
    lead_reds_to("reds")
    wait(60s)
    _ = send("ann", "connect thin through reds\n")
    wait(5s)
    expect send("ann", "fill 1 reds\n").ends_with("% red, and the order needs 85%.\n")
  })
}

test "when players fill one order at once, only one bin is taken" with scenarios {
  with_server(() => {
    join("ann")
    expect_accepted(["build bin bin0", "build bin bin1"])
    lead_reds_to("bin0")
    wait(60s)
    _ = send("ann", "connect thin over bin1\n")
    wait(60s)

    for i in 0..2 { join("p{i}") }
    replies = simulate(only: [], () => tasks.map_index(2, i => send("p{i}", "fill 1 bin{i}\n")))
    expect replies.count(reply => reply.contains("You filled order 1")) == 1
    expect replies.count(reply => reply.contains("Order 1 isn't open.")) == 1
    overview = send("p0", "look\n")
    expect overview.contains("The till has 225 coins.") and overview.count("% red") >= 1
  })
}

// Sorts the reds into the bin "a" for 20 shakes, and then into "b". The bin "c" stays empty.
fn spread_reds_until(shake: Int) {
  expect_accepted(["build bin a", "build bin b", "build bin c"])
  lead_reds_to("a")
  wait_for_shake(20)
  expect_accepted(["connect thin over b"])
  wait_for_shake(shake)
}

// Returns how many beads are in the bins "a", "b" and "c".
fn bin_loads() -> List<Int> {
  ["a", "b", "c"].map(bin => {
    ask("inspect {bin}").words().get(3)?.to_int() else panic("there's no count")
  })
}

const paid = "Bozena paid 225 coins, and the till has 225."

test "bins that have too few beads between them keep them all" with scenarios {
  with_ann_on_slow_server(() => {
    spread_reds_until(25)
    expect ask("fill 1 a b") == "Those bins have 40 red, and the order needs 50."
    expect bin_loads() == [37, 8, 0]
  })
}

test "two bins fill an order with no tip, and the others hear of it in one line" with scenarios {
  with_ann_on_slow_server(() => {
    spread_reds_until(60)
    join("bob")
    expect send("ann", "") == "* bob comes in.\n"
    expect ask("fill 1 a") == "That bin has 32 red, and the order needs 50."
    expect ask("fill 1 a b") == "You filled order 1 from a and b. {paid}"
    expect send("bob", "") == "* ann filled order 1 from a and b. {paid}\n"
    expect bin_loads() == [0, 0, 0]
    expect ask("look").ends_with("460 poured = 12 in the works + 84 sold + 364 scrapped")
    expect ask("books")
      == "Delivery 1 so far: earned 225, motors 0, dumped 364, tips 0, bill 91, profit 134."
  })
}

test "an impure bin is taken too, if the whole lot is pure enough" with scenarios {
  with_ann_on_slow_server(() => {
    spread_reds_until(60)
    expect ask("tip hopper c") == "You tipped 6 beads from hopper into c."
    expect ask("fill 1 c a b") == "You filled order 1 from c, a and b. {paid}"
    expect ask("look").ends_with("460 poured = 6 in the works + 90 sold + 364 scrapped")
  })
}

test "a bin that spoils the lot can be left out, and keeps its beads" with scenarios {
  with_ann_on_slow_server(() => {
    spread_reds_until(60)
    expect_accepted(["tip hopper c", "tip thin c"])
    expect ask("fill 1 a b c") == "Those bins are 81% red, and the order needs 85%."
    expect ask("fill 1 b c") == "Those bins have 46 red, and the order needs 50."
    expect bin_loads() == [37, 47, 12]
    expect ask("fill 1 b a") == "You filled order 1 from b and a. {paid}"
    expect bin_loads() == [0, 0, 12]
  })
}

test "a fill is refused for its order first, and then for its first bad name" with scenarios {
  with_ann_on_slow_server(() => {
    spread_reds_until(60)
    expect ask("fill 9 a x") == "Order 9 isn't open."
    expect ask("fill 1 a b x thin") == "There's no part named x."
    expect ask("fill 1 a b thin x") == "Orders are filled from bins, and thin isn't one."
    expect bin_loads() == [37, 47, 0] and ask("look").contains("The till has 0 coins.")
  })
}

test "an empty bin may be named, in any case" with scenarios {
  with_ann_on_slow_server(() => {
    spread_reds_until(60)
    expect ask("FILL 1 A C B") == "You filled order 1 from a, c and b. {paid}"
    expect ask("fill 1 a b") == "Order 1 isn't open."
  })
}

test "a bin that's named twice counts once" with scenarios {
  with_ann_on_slow_server(() => {
    spread_reds_until(60)
    expect ask("fill 1 a A") == "That bin has 32 red, and the order needs 50."
    expect_accepted(["tip hopper c", "tip thin c"])
    expect ask("fill 1 a b c b a b") == "Those bins are 81% red, and the order needs 85%."
    expect ask("fill 1 b a b") == "You filled order 1 from b and a. {paid}"
    expect ask("look").ends_with("460 poured = 12 in the works + 84 sold + 364 scrapped")
  })
}

test "when players fill from the same bins and tip one at once, it's all of them or none"
    with scenarios {
  with_ann_on_slow_server(() => {
    spread_reds_until(60)
    for i in 0..3 { join("p{i}") }
    lines = ["fill 1 a b", "fill 1 b c a", "tip b scrap"]
    heard = simulate(only: [], () => tasks.map_index(3, i => send("p{i}", "{lines[i]}\n"))).join("")
    _ = send("ann", "")
    if heard.contains("You tipped 47 beads") {
      expect heard.count("Those bins have 32 red") == 2 and bin_loads() == [37, 0, 0]
      expect ask("look").ends_with(" + 0 sold + 411 scrapped")
    } else {
      expect heard.count("You filled order 1") == 1 and heard.count("Order 1 isn't open.") == 1
      expect ask("look").ends_with(" + 84 sold + 364 scrapped")
    }
  })
}
