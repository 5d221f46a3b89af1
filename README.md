# The Bead Sifting Works

A communal bead-sorting machine, which players reach over TCP with a plain line-by-line client.

Mixed glass beads pour into a hopper. Everyone connects sieves, slots, ramps, return chutes and bins into one machine, to fill necklace makers' orders. No part can see color, so you have to find out which shapes carry it in the current delivery. Near fits plug holes, and leftovers that are sent around again can swamp everything.

## Running it

    stet build
    tmp/main --listen 127.0.0.1:9000 --seed 1

Connect with `nc 127.0.0.1 9000` or telnet, give a name, and type `help`. `--seed` repeats the same deliveries and first orders, whatever the players do, and without it they're random. `--shake-ms` sets the time between shakes, which is 1000. There are no passwords, and nothing is saved.

If you host a game, know that one person on the same machine or a private network can take all 200 places, and keep them by staying connected. Anyone may also change any part, or take any name that's free, even that of a player who has just left.

## Playing
With that seed, `orders` shows that order 1 wants 50 red beads at 85% purity, and `chart hopper thickness` shows that the red ones are the thickest. So:

    build slot thin 3.0
    build bin reds
    connect thin through scrap
    connect thin over reds
    connect hopper thin

After a minute, `inspect reds` and `fill 1 reds`. Use `look` to see where beads are backing up, and `knock thin` if it clogs.

If a color is spread over several bins, name them all, as in `fill 1 reds more`. They're judged as one lot, and the maker takes everything in them. That needs no `tip`, and a refusal leaves them as they were.

Each delivery brings new shapes, so beads from an earlier one would mislead you. `chart` draws those as small letters, and `sample` marks them `old`. They still sort and fill orders like any others.

No part and no command chooses beads by color, but sorting by hand is allowed. A script can pick colors out by watching and tipping small lots, and so fill orders with no sieve, slot or ramp.

| Part | What it does | Holds | Beads a shake |
|-|-|-|-|
| hopper | takes in 6 fresh beads a shake, and spills them when it's full | 200 | 10 |
| sieve | `through` if the bead's width fits, and else `over` | 40 | 10, or down to 4 as it clogs |
| slot | `through` if its thickness fits, and else `over` | 40 | the same |
| ramp | `roll` if its thickness is at least that percentage of its length, and else `slide` | 40 | 4 |
| chute | the only part that can feed the hopper or close a loop | 100 | 4 |
| bin | collects beads for an order | 200 | |

Each delivery is a round, and `books` shows its profit and the best one to beat. That's what orders paid during it, less its motors and its bill. The bill is a coin for every 4 beads that you send to the scrap, plus 5 for each `tip` that moves a bead. Spills from a full hopper are free, and so is building.

`motor thin` doubles that part's pace until the delivery ends, for 100 coins from the till. A motor on the hopper costs 500, and also takes in 12 fresh beads a shake.

## How sure it is
### Proved
- **No bead is duplicated or lost,** however the parts are connected. Each one that was poured is in one part, or has left once, by being sold or scrapped, and the counts of those add up. Apart from fresh beads that spill from a full hopper, shaking scraps nothing unless an outlet leads to the scrap.
- **A bead only goes through an opening that it fits.** A sieve or a slot picks `through` exactly when the bead fits with some face forward, and lands on an open hole. In a shake, a bead only leaves its part by an outlet that suits its shape, and goes where that outlet leads. That holds for ramps too, and with motors.
- **A bead moves one step in a shake at most,** and a part handles only its oldest beads, no more than its pace. The paces are those in the table, or twice that with a motor, and no part holds more than the table says. Six beads are poured after each shake, or 12 if the hopper's motor is still running.
- **No part sorts by color or by delivery.** Take two machines that differ only in their beads' colors and deliveries, and shake them with the same luck: every bead ends up in the same place in both. Pouring, tipping and removing take beads in their order until there's no room, whatever their color or delivery. That doesn't stop players from picking out small lots by hand.
- **A bead remembers its delivery.** It's poured with the current delivery's number, and no move changes that. The current number goes up at every 600th shake. How `chart` and `sample` mark old beads is only tested.
- **A plug stays until its part is knocked, set or removed.** No other command frees one, and nor does time. A bead plugs a hole exactly when it's 0.1 or 0.2 mm too big, lands on an open one and has the luck to stick.
- **Filling an order works exactly when it's open and the named bins' beads together meet its count and purity.** Each name has to be a bin's, and no bin counts twice. Only the beads' colors count, so old beads do as well as fresh ones.
- **A `fill` takes just the beads in the named bins, and a refused one takes nothing.** That order alone is closed and paid, by the rule in NOTES.md, and nothing is added to the bill. No other command sells a bead or earns a coin, and nor does time.
- **An order stays open on the same terms until it's filled or due,** and then closes for good. It's due 300 to 449 shakes after it's posted. Each shake ends with at least three open.
- **The till is never below zero, and holds what orders have paid, less what it has paid for motors and bills.** Only `fill`, `motor` and the end of a delivery change it. Each delivery's bill is paid once, as it ends, and is cut down only to what it earned or the till holds. The bill and the profit follow the rules in NOTES.md.
- **Every scrapped bead either spilled, or is counted as dumped in exactly one delivery.** Each command and shake enters just what it earned, spent on a motor, dumped and tipped, in the delivery in which it happens. The shake that ends a delivery counts in that one. The books keep the last five accounts as they ended, and the earliest with the best profit.
- **A motor never outlasts its delivery or its part,** and nothing else stops it. `motor` works exactly when the part is there, isn't a bin and has none, and the till has the price. Nothing else starts one.
- **Every loop has a chute,** only a chute's outlet can lead to the hopper, and no outlet leads to a part that's gone.
- **An accepted command does what it's asked.** `build`, `connect`, `set` and `remove` change just the part or outlet that they name, except that a removed part's beads go to the hopper or the scrap, and outlets to it then lead nowhere. No other command changes a part's setting or connections, and nor does time. `knock` and `set` leave no plug. Only `tip`, `remove` and `fill` take a bead out of its part, and a refused command changes nothing.
- **Only a shake, or a command that's accepted, changes the works.** Joining, leaving, talking, asking a question and being refused leave them just as they were. A line is carried out once at most, as the command that it was read as. Nothing else runs a command, and only the clock lets a shake pass.
- Purity is worked out as the color's share, rounded down.
- Moving a bead, changing a part, making a fresh bead or a new order, and judging beads against an order can't crash, short of a counter overflowing. That isn't proved of a whole shake or a whole command: see "Checked at run time".

### Only tested
The proofs start at a command that has been read, and stop before its reply is worded. They take it on trust that Stet's shared state makes one change at a time, undoes one that fails, and is set up with a function that leaves the works alone (`Room.visit_tables`, which is proved to). These are only tested:
- Reading commands, and that each one that's read is passed on to the works.
- The text of replies, inspections, charts, `books`, `help` and news, and that each player gets them in order.
- That each line of news is sent once or counted once as missed, and that talk never pushes out the game's news. Random comings, goings, talk and changes are compared with inboxes that drop nothing.
- That `chart` and `sample` mark and count just the old beads. Random play is compared with a twin machine whose beads are dyed by delivery.
- That their advice to tip old beads away says that it adds to the bill. After random play, the advice is followed and the bills are compared.
- That `books` shows the right numbers. Random play is compared with plain books that are kept by counting beads.
- That commands other than `fill` and `motor` are refused only when they should be, and which reason a refusal gives. Random runs of the machine are compared, bead for bead, with a plain one that shares none of its rules.
- The numbers in a refused `fill`, its wording for one bin and for several, and the order in which a reply lists bins. Drawn fills, some of which name a bin twice, are compared with plain sums.
- That `set`, `knock`, `tip` and `remove` report the right numbers.
- The time between shakes, the odds of landing on a plug or sticking, what's in a delivery, that a seed repeats it with or without motors, what orders ask for, that no more than three are open, and that most can be filled in time.
- That no player can stop the works for the others: players who act at once, stop reading or send too much, the time limits, and a full house of 200.

### Checked at run time
Counters, and the other lookups and sums, including some in running a shake, keeping the books and wording replies. Also that a player has had all their news when a change of theirs is announced. A failure there would undo one command and end that player's connection, or undo one shake. The same shake is tried again at the next beat.
