# The Bead Sifting Works

This is a game in which everyone builds one bead-sorting machine together. Players reach it over TCP, with a plain line-by-line client.

Mixed glass beads pour into a hopper, and necklace makers order beads of one color. You connect sieves, slots, ramps, return chutes and bins to fill those orders, and try to make more profit from each delivery of beads than from the best so far. No part can see color, so you have to find out which shapes carry it in the current delivery. Beads that nearly fit can plug holes, and leftovers that are sent around again can swamp everything.

## Starting a game
Build the server and start it:

    stet build
    tmp/main --listen 127.0.0.1:9000 --seed 1

Then connect from another terminal with `nc 127.0.0.1 9000` or telnet, and give a name. Type `help` to see every command.

Time passes in shakes of the machine, one each second, and `--shake-ms` changes that to any time from 1 to 60000 milliseconds. `--seed` repeats the same deliveries and first orders, whatever the players do. Without it they're random. There are no passwords, and nothing is saved.

If you host a game, know that one person on the same machine or a private network can take all 200 places, and keep them by staying connected. Anyone may also change any part, or take any name that's free, even that of a player who has just left.

## Filling your first order
Start the server as above, and begin within four minutes or so, since the order runs out after 390 shakes. Type the lines that follow `>`, without the `>`. First see what's wanted, and what the beads are like:

    > orders
    Open orders:
      1: Bozena wants 50 red at 85% purity, for 225 coins, within 390 shakes
      2: Greta wants 90 green at 60% purity, for 180 coins, within 394 shakes
      3: Greta wants 30 blue at 85% purity, for 135 coins, within 312 shakes
    > chart hopper thickness
    The thickness of the newest 100 beads (Red, Amber, Green, Blue, White):
        1.5-1.7 |AAGWWWWWWWWWWWWWWWWWWWW
        1.8-2.0 |AAAAAW
        2.1-2.3 |AAAAAAAAAGGBBBBBBBB
        2.4-2.6 |GGGGGGGGGGGGGBBBBBBBBBBW
        2.7-2.9 |GGGGGGGB
        3.0-3.2 |
        3.3-3.5 |RRR
        3.6-3.8 |RRRRRRRRRRRR
        3.9-4.1 |RRRRR

Each letter is a bead, and the red ones are the thickest. So build a slot that lets thinner beads fall through to the scrap, and sends the rest over into a bin:

    > build slot thin 3.0
    You built thin (slot 3.0).
    > build bin reds
    You built reds (bin).
    > connect thin through scrap
    You connected thin through > scrap.
    > connect thin over reds
    You connected thin over > reds.
    > connect hopper thin
    You connected hopper out > thin.

Wait for a minute while the bin fills, and then hand it over:

    > inspect reds
    reds (bin) holds 84 beads.
       76 red    90%
        3 white   3%
        2 amber   2%
        2 blue    2%
        1 green   1%
    > fill 1 reds
    You filled order 1 from reds. Bozena paid 225 coins, and the till has 225.

The shakes that are left, the chart's bars and the numbers from `inspect` depend on timing, so yours will differ. The order and its pay won't. If you're told that the bin has too few red beads, wait a little and try again. Lines that begin with `*` are news, and can come at any time.

## Playing on
Use `look` to see where beads are backing up, and `knock thin` if the slot clogs. Each part handles its oldest beads first.

| Part | What it does | Holds | Beads a shake |
|-|-|-|-|
| hopper | takes in 6 fresh beads a shake, and spills them when it's full | 200 | 10 |
| sieve | sends a bead `through` if its width fits, and else `over` | 40 | 10, or down to 4 as it clogs |
| slot | sends it `through` if its thickness fits, and else `over` | 40 | the same |
| ramp | lets it `roll` if its thickness is at least the ramp's percentage of its length, and else `slide` | 40 | 4 |
| chute | is the only part that can feed the hopper or close a loop | 100 | 4 |
| bin | collects beads for an order | 200 | |

If a color is spread over several bins, name them all, as in `fill 1 reds more`. They're judged as one lot, and the maker takes everything in them.

Each delivery brings new shapes, so beads from an earlier one would mislead you. `chart` draws those as small letters, and `sample` marks them `old`.

Sorting by hand is allowed. A script can pick colors out by watching and tipping small lots, and so fill orders with no sieve, slot or ramp.

Each delivery is a round, and `books` shows its profit and the best one to beat. The profit is what orders paid during it, less its motors and its bill. The bill is a coin for every 4 beads that you send to the scrap, plus 5 for each `tip` that moves a bead. Spills from a full hopper are free, and so is building.

`motor thin` doubles that part's pace until the delivery ends. A motor on a sieve, slot, ramp or chute costs 100 coins from the till. One on the hopper costs 500, and also makes it take in 12 fresh beads a shake.

NOTES.md has the finer rules.

## What's proved, and what's only tested
These rules are proved, however the machine is built and played. `stet prove --list-claims` lists the exact claims.
- No bead is duplicated or lost, even in a loop, and every loop has a chute.
- A bead only goes through an opening that it fits, and moves one step in a shake at most. No part holds more than the table says, or goes faster than that, or than twice that with a motor.
- Where a shake, a tip or a removal sends a bead never depends on its color or its delivery.
- An order keeps its terms until it's filled or runs out. It's filled exactly when it's open and the named bins together meet its count and purity. The maker takes just their beads, and pays once.
- The till is never below zero, and holds what orders have paid, less what it has paid for motors and bills. Every scrapped bead either spilled, or counts toward exactly one delivery's bill.
- A plug stays until its part is knocked, set or removed. A motor runs until its delivery ends or its part is removed, and no longer.
- Only a shake, or a command that's accepted, changes the works. A command is carried out once at most, and changes only the settings and connections that it's about.

The proofs start at a command that has been read, and stop before its reply is worded. They trust Stet's library to make one change at a time, and to undo one that fails. These things are only tested:
- Commands are read correctly. Those other than `fill` and `motor` are refused only when they should be, and each refusal gives the right reason.
- Replies show the right words and numbers, including the books and the marks on old beads.
- Each player gets the news in order, or is told how much they missed, and talk never pushes out the game's news.
- The timing, the odds, the deliveries and the orders are as described, a seed repeats its deliveries, and most orders can be filled in time.
- No player can stop the works for the others, even in a full house.

It isn't proved that a whole shake or command can't crash. Counters, and some lookups and sums, are checked as the server runs. A failure there would undo one command and end that player's connection, or undo one shake, which is tried again at the next beat.
