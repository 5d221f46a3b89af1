# Notes

## Open questions about the spec
None.

## What must always hold
1. No bead is duplicated or lost, even in a loop of chutes. Each one that was poured is in the machine, with a necklace maker or in the scrap.
2. A bead only goes through an opening that it fits, with a motor or without. It's a box, and may meet the opening with any face forward, but square on and never at a slant.
3. An order is filled only when the beads that are handed over meet its count and purity, and it's paid once. The count is of beads of the ordered color. A `fill` takes beads only from the bins that it names, and a refused one takes none.
4. No part and no command chooses beads by color or by delivery, and a bead's delivery never affects whether it fills an order.
5. A bead that plugs a hole stays there until someone knocks, sets or removes its part.
6. Nothing that one player types, or fails to read, stops the works for the others.
7. Only a shake, or a command that's accepted, changes the works.
8. Beads remember their delivery. `chart` and `sample` mark a bead as old exactly when it came from an earlier one, however it has moved since.
9. The till is never below zero, and always equals what orders have paid, less what it has paid for motors and bills. Nothing is charged twice.
10. Every scrapped bead either spilled, or is counted as dumped in exactly one delivery.
11. A motor never outlasts its delivery or its part.
12. Each line of news that's meant for a player is either sent to them once, in order, or counted once in a notice, and no amount of talk makes them miss any of the game's news. A player who has fallen behind gets the newest 256 lines of talk that they haven't had and the newest 256 of the game's, in the order that they happened. If they missed any, one notice comes first and counts both kinds. Their own changes aren't meant for them, so those are never counted.

## Other rules
### Deliveries
- The works run whether or not anyone is there, and start with 100 beads in the hopper.
- A delivery lasts 600 shakes, and has five shapes, each with its own color about 94% of the time. They're drawn afresh, so a color may keep its kind of shape, usually at another size. Beads from the last one stay where they are.
- In the shake that announces a delivery, beads first move with the motors still running, and what's dumped counts in the old one. Then its bill is paid and all motors stop, and then 6 beads of the new one are poured. Everyone hears the old one's account just before the announcement.

### The machine
- If a bead's outlet leads nowhere, or to a full part, it waits and holds up those behind it. On a sieve or a slot it lands on a hole again at each shake, so it may leave by the other outlet, or become a plug.
- Returned beads get into the hopper before fresh ones do. Fresh ones that spill are counted as scrap, and nothing comes back from the scrap.
- A sieve or a slot has 12 holes. A bead lands on one at random, and rides `over` if that's plugged, even if it would have fit.
- A bead that's 0.1 or 0.2 mm too big plugs an open hole one time in three. `knock` and `set` put the plugs at the end of the backlog.
- `tip` moves the oldest beads first, as many as fit, and may carry them uphill.
- `remove` sends a part's beads to the hopper, and to the scrap once that's full. Outlets that led to it then lead nowhere.
- There's room for 32 parts, counting the hopper.

### Looking at beads
- `chart` shows a part's newest 100 beads, and `sample` its newest 12. In a chart's row, each color's capitals come just before its small letters.
- Each ends with a warning that counts the old beads among those shown, and has none if they're all further back. It advises tipping the part into the scrap, and a second line says that this dumps any fresh beads too, and adds to the bill.
- Purity is shown rounded down.

### Orders
- Three orders of different colors are open. Each lasts 300 to 449 shakes, and is replaced by the next shake once it's filled or has expired. It pays count × (purity − 40) / 10 coins into a common till, however many extra beads were in the bins.
- A `fill` may name an empty bin, and its bins may hold more than 200 beads together.
- A bin that a `fill` names twice counts once, where it was first typed: `fill 1 b a b` is `fill 1 b a`, and `fill 1 a a` is `fill 1 a`, in its reply too.
- `fill` is refused for an order that isn't open, the first name from the left that's unknown or isn't a bin, too few beads of the color, or too low a purity, in that order. The last two say `That bin` of one bin, and `Those bins` of several.
- The reply to a `fill`, and its one line of news, list the bins in the order typed, as `a and b` or `c, a and b`.

### The books and motors
- A bead is dumped when it reaches the scrap by an outlet, a tip or a removal. Fresh beads that spill aren't dumped, even those that a motor brought.
- The bill's charge for dumped beads is rounded down. A `tip` is charged wherever it moves its beads to, and neither a removal nor a `fill` is a tip.
- A profit has the whole bill taken off, and may be negative. Everything counts in the delivery in which it happens, however old the beads or the order.
- The till starts empty. When a delivery ends, the till pays its bill, but never more than the till holds, or than the delivery earned, before its motors are taken off. The rest is forgiven.
- `books` shows the current delivery, the last five that have ended, newest first, and the best profit of all that have ended. The earliest wins a tie, and that line is left out until one has ended.
- A motor's whole price is paid at once, however late it is, and is never refunded. `motor` is refused for an unknown part, a bin, a part that has one, or want of coins, in that order. No other command is refused for want of coins.
- A motor works from the next shake, whether or not its part is clogged, and `inspect` shows the new pace at once. It stays through `set`, `knock`, `tip` and `connect`.
- A hopper with a motor takes in the 6 beads that the seed would have poured anyway, and then 6 more of the same delivery.

### Players and news
- Everyone else hears of each change, but not of a refusal. Each player gets replies and news in the order that things happened.
- Talk is the lines that `say` makes, one's own included, and it has no limit. All other news is the game's, including comings and goings.
- Commands and names ignore case. A command with a tab or another control character is refused.
- A line of over 400 bytes ends its connection. Until a name has been accepted, so does a minute's silence, even partway through a line. A named player may be silent for good between lines, and for 5 minutes partway through one.
- A player who reads nothing for a minute while output is waiting is disconnected.
- When the house is full, a newcomer takes the place of someone who has sent nothing at all for 5 seconds since connecting. An Internet address gets half of the places, once the house is three quarters full.
