# Notes

## Open questions about the spec
- **May players sort by color by hand?** The spec says that color can't be sorted directly. No part does it, but chutes can split the flow into pairs of beads, `inspect` shows each pair's colors, and `tip` keeps the good ones. A script that does so at every shake fills orders in 30 to 170 shakes, with no sieve, slot or ramp. `connect` could steer the pairs too, so a rule for `tip` alone wouldn't stop it. It's allowed for now, since it takes about ten commands a shake. The alternative is a limit on how often the works can be changed, which everyone would share, or to hide the colors in small lots.
- **Should a bead remember its delivery?** It doesn't, so `chart` and `sample` only warn of old beads while a part holds more than the new delivery has put into the hopper. A bin full of old beads loses its warning some 34 shakes after the hopper starts to flow, and then teaches the wrong shapes. The alternative is to mark each bead.
- **May one person take all 200 places?** From this machine or a private network they may, and can keep them by staying connected. An Internet address gets half, once the house is three quarters full. A lower limit would also turn away a class that shares one address.
- **Where do beads go when the works can't hold any more?** They pour constantly, and none may be lost. Beads that don't fit in the hopper spill into the scrap, where they're counted. Players can send beads there too. Nothing comes back from the scrap.
- **Which orientations are allowed?** A bead is a box, and may meet an opening with any face forward, but square on and never at a slant.
- **What does an order's count count?** Beads of the ordered color, which is the stricter reading. The maker takes the whole bin, and doesn't pick beads out by color.
- **Should the works outlive the server?** The spec doesn't ask for that, so nothing is saved.

## What must always hold
1. No bead is duplicated or lost, even in a loop of chutes. Each one that was poured is in the machine, with a necklace maker or in the scrap.
2. A bead only goes through an opening that it fits, turned some allowed way.
3. An order is filled only when the beads that are handed over meet its count and purity, and it's paid once.
4. No part sorts by color.
5. A bead that plugs a hole stays there until someone knocks it loose.
6. Nothing that one player types, or fails to read, stops the works for the others.

## Other rules
- A delivery lasts 600 shakes, and has five shapes, each with its own color about 94% of the time. They're drawn afresh, so a color may keep its kind of shape, usually at another size. Beads from the last one stay where they are, and `chart` and `sample` warn when a part has to be holding some.
- The works run whether or not anyone is there, and start with 100 beads in the hopper.
- A bead moves one step in a shake at most. If its outlet leads nowhere, or to a full part, it waits and holds up those behind it. On a sieve or a slot it lands on a hole again at each shake, so it may leave by the other outlet, or become a plug.
- Returned beads get into the hopper before fresh ones do.
- A sieve or a slot has 12 holes. A bead lands on one at random, and rides `over` if that's plugged, even if it would have fit.
- A bead that's 0.1 or 0.2 mm too big plugs an open hole one time in three. `knock` and `set` put the plugs at the end of the backlog, and `tip` leaves them.
- `tip` moves the oldest beads first, as many as fit, and may carry them uphill.
- `remove` sends a part's beads to the hopper, and to the scrap once that's full. Outlets that led to it then lead nowhere.
- Three orders of different colors are open. Each lasts 300 to 449 shakes, and is replaced by the next shake once it's filled or has expired. It pays count × (purity − 40) / 10 coins into a common till, however many extra beads were in the bin. Coins are only a score.
- Purity is shown rounded down.
- Anyone may change any part. Everyone else hears of each change, but not of a refusal. Each player gets replies and news in the order that things happened.
- Commands and names ignore case. A command with a tab or another control character is refused. A player's name is free again once they leave.
- There's room for 32 parts, counting the hopper, and 200 players. A line of over 400 bytes ends its connection, and so does 5 minutes' silence partway through a line, or a minute's before giving a name. When the house is full, a newcomer takes the place of someone who has sent nothing at all for 5 seconds since connecting.
- A player who falls more than 256 lines behind the news skips ahead, and is told how many they missed. One who reads nothing for a minute while output is waiting is disconnected.
