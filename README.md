# The Bead Sifting Works

A communal bead-sorting machine, which players reach over TCP with a plain line-by-line client.

Mixed glass beads pour into a hopper. Everyone connects sieves, slots, ramps, return chutes and bins into one machine, to fill necklace makers' orders. No part can see color, so you have to find out which shapes carry it in the current delivery. Near fits plug holes, and leftovers that are sent around again can swamp everything.

## Running it

    stet build
    tmp/main --listen 127.0.0.1:9000 --seed 1

Connect with `nc 127.0.0.1 9000` or telnet, give a name, and type `help`. `--seed` repeats the same deliveries, and without it they're random. `--shake-ms` sets the time between shakes, which is 1000. There are no passwords, and nothing is saved.

## Playing
With that seed, `orders` shows that order 1 wants 50 red beads at 85% purity, and `chart hopper thickness` shows that the red ones are the thickest. So:

    build slot thin 3.1
    build bin reds
    connect thin through scrap
    connect thin over reds
    connect hopper thin

After a minute, `inspect reds` and `fill 1 reds`. Use `look` to see where beads are backing up, and `knock thin` if it clogs.

| Part | What it does | Holds | Beads a shake |
|-|-|-|-|
| hopper | takes in 6 fresh beads a shake, and spills them when it's full | 200 | 10 |
| sieve | `through` if the bead's width fits, and else `over` | 40 | 10, or down to 4 as it clogs |
| slot | `through` if its thickness fits, and else `over` | 40 | the same |
| ramp | `roll` if its thickness is at least that percentage of its length, and else `slide` | 40 | 4 |
| chute | the only part that can feed the hopper or close a loop | 100 | 4 |
| bin | collects beads for an order | 200 | |

## How sure it is
Proved:
- No bead is duplicated or lost, however the parts are connected. Each one that was poured is in one part, or has left once, by being sold or scrapped, and the counts of those add up. Apart from fresh beads that spill from a full hopper, shaking scraps nothing unless an outlet leads to the scrap. No part holds more than its capacity.
- A sieve or a slot picks `through` for a bead exactly when the bead fits with some face forward, and lands on an open hole. One that doesn't fit reaches no other part than the one that `over` leads to.
- A bead's color makes no difference to which outlet a part picks for it.
- A bead that fits never plugs a hole, and shaking never frees a plug.
- Filling an order works exactly when it's open and the bin's beads meet its count and purity. Those very beads leave, and the order is paid and closed. A refused fill changes nothing, and the passing of time reopens no order.

Only tested: reading commands, the text of replies and charts, ramps, which near fits stick, the rule that loops need chutes, that a bead arrives where its outlet or a tip leads, how much an order pays, deliveries, that most orders can be filled in time, players who act at once or stop reading, and a full house of 200.

Checked at run time: indexes and arithmetic. A failure there would undo one command and end that player's connection, or skip one shake.
