# Notes

## Open questions about the spec
None.

## What must always hold
1. No bead is duplicated or lost, even in a loop of chutes. Each one that was poured is in the machine, with a necklace maker or in the scrap.
2. A bead only goes through an opening that it fits. It's a box, and may meet the opening with any face forward, but square on and never at a slant.
3. An order is filled only when the beads that are handed over meet its count and purity, and it's paid once. The count is of beads of the ordered color.
4. No part and no command chooses beads by color. Players may still sort by hand.
5. A bead that plugs a hole stays there until someone knocks, sets or removes its part.
6. Nothing that one player types, or fails to read, stops the works for the others.
7. Only a shake, or a command that's accepted, changes the works.
8. Beads remember their delivery. `chart` and `sample` mark a bead as old exactly when it came from an earlier one, however it has moved since.
9. A bead's delivery never affects where it goes, or whether it fills an order.
10. The till is never below zero, and always equals what orders have paid, less what it has paid for motors and bills. Nothing is charged twice.
11. Every scrapped bead either spilled, or is counted as dumped in exactly one delivery.
12. A motor never lets a bead through an opening that it doesn't fit, and never outlasts its delivery or its part.
13. A refused `fill` takes nothing from any bin, and a bin that a `fill` doesn't name is left as it was.
14. A `fill` that names one bin is judged by that bin alone, and its refusals say `That bin`, not `Those bins`.
15. Each line of news that's meant for a player is either sent to them once, in order, or counted once in a notice.
16. No amount of talk makes a player miss any of the game's news.

## Other rules
- A delivery lasts 600 shakes, and has five shapes, each with its own color about 94% of the time. They're drawn afresh, so a color may keep its kind of shape, usually at another size. Beads from the last one stay where they are. Those poured in the shake that announces a delivery belong to it.
- `chart` shows a part's newest 100 beads, and `sample` its newest 12. In a chart's row, each color's capitals come just before its small letters. Each ends with a warning that counts the old beads among those shown, and has none if they're all further back. It advises tipping the part into the scrap, and a second line says that this dumps any fresh beads too, and adds to the bill. `inspect` doesn't mark old plugs.
- The works run whether or not anyone is there, and start with 100 beads in the hopper. Nothing is saved, for now.
- Beads that don't fit in the hopper spill into the scrap, where they're counted. Players can send beads there too. Nothing comes back from the scrap.
- A bead moves one step in a shake at most. If its outlet leads nowhere, or to a full part, it waits and holds up those behind it. On a sieve or a slot it lands on a hole again at each shake, so it may leave by the other outlet, or become a plug.
- Returned beads get into the hopper before fresh ones do.
- A sieve or a slot has 12 holes. A bead lands on one at random, and rides `over` if that's plugged, even if it would have fit.
- A bead that's 0.1 or 0.2 mm too big plugs an open hole one time in three. `knock` and `set` put the plugs at the end of the backlog, and `tip` leaves them.
- `tip` moves the oldest beads first, as many as fit, and may carry them uphill.
- `remove` sends a part's beads to the hopper, and to the scrap once that's full. Outlets that led to it then lead nowhere.
- Three orders of different colors are open. Each lasts 300 to 449 shakes, and is replaced by the next shake once it's filled or has expired. It pays count × (purity − 40) / 10 coins into a common till, however many extra beads were in the bins. The till starts empty, and pays only for motors and bills.
- `fill` takes one bin or more, and judges their beads as one lot. No bin has to meet the count or the purity by itself, an empty one may be named, and together they may hold more than 200 beads. The maker takes everything in them, and doesn't pick beads out by color. That isn't a tip, and adds nothing to the bill.
- A bin that a `fill` names twice counts once, where it was first typed: `fill 1 b a b` is `fill 1 b a`, and `fill 1 a a` is `fill 1 a`, in its reply too.
- `fill` is refused for an order that isn't open, the first name from the left that's unknown or isn't a bin, too few beads of the color, or too low a purity, in that order. Its reply and its one line of news list the bins in the order typed, as `a and b` or `c, a and b`.
- Purity is shown rounded down.
- A bead is dumped when it reaches the scrap by an outlet, a tip or a removal. Fresh beads that spill aren't dumped, even those that a motor brought.
- A delivery's bill is its dumped beads divided by 4, rounded down, plus 5 coins for each `tip` that moved a bead, to anywhere. A removal isn't a tip. Its profit is what it earned from orders, less its motors and its whole bill, and may be negative. Everything counts in the delivery in which it happens, however old the beads or the order.
- When a delivery ends, the till pays its bill, but never more than the till holds, or than the delivery earned, before its motors are taken off. The rest is forgiven. Only `motor` is ever refused for want of coins.
- `motor` costs 500 coins for the hopper and 100 for a sieve, slot, ramp or chute, paid at once, however late it is. It's refused for an unknown part, a bin, a part that has one, or want of coins, in that order.
- From the next shake, a motor doubles its part's pace, clogged or not, and `inspect` says so at once. No part holds more. It stays through `set`, `knock`, `tip` and `connect`, and ends with its delivery or its part, with no refund.
- A hopper with a motor takes in 12 fresh beads a shake: the 6 that the seed would have poured anyway, and then 6 more of the same delivery.
- In the shake that announces a delivery, beads first move with the motors still running, and what's dumped counts in the old one. Then its bill is paid and all motors stop, and then 6 new beads are poured. Everyone hears the old one's account just before the announcement.
- `books` shows the current delivery, the last five that have ended, newest first, and the best profit of all that have ended. The earliest wins a tie, and that line is left out until one has ended.
- Anyone may change any part. Everyone else hears of each change, but not of a refusal. Each player gets replies and news in the order that things happened.
- Commands and names ignore case. A command with a tab or another control character is refused. A player's name is free again once they leave.
- There's room for 32 parts, counting the hopper, and 200 players. A line of over 400 bytes ends its connection. Until a name has been accepted, so does a minute's silence, even partway through a line. A named player may be silent for good between lines, and for 5 minutes partway through one. When the house is full, a newcomer takes the place of someone who has sent nothing at all for 5 seconds since connecting.
- One person on the same machine or a private network may take every place. An Internet address gets half of them, once the house is three quarters full.
- Talk is the lines that `say` makes, one's own included, and it has no limit. All other news is the game's, including comings and goings.
- A player who has fallen behind gets the newest 256 lines of talk that they haven't had, and the newest 256 of the game's, together in the order that they happened. One notice comes first, and counts the missed lines of both kinds. It counts just those that they'd have been sent had they kept up, so not their own changes, and with none there's no notice.
- A player who reads nothing for a minute while output is waiting is disconnected.
