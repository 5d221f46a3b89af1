# Reviews

## 2027-01-07, after `fill` from several bins (6983fb9)
**No bug found.** All of this was tried on the built server, over TCP.

- **Fills.** 3,000 drawn fills on each of two runs over 40 seeds, with empty and repeated bins, were compared with sums of `inspect`. Every reply and every bin agreed, in about 250 sales a run, of up to 250 beads. Also tried: the order of refusals, huge and signed order numbers, one bin named 195 times, and README.md's walk-through, begun at seven different times.
- **Six players at once** gave random commands for 41 deliveries. The beads always added up, and the till and each account agreed with the news. That run had only one sale and one motor.
- **Odd text.** Parts named `over`, `through` and `and`, settings at and past their limits, control characters, bad UTF-8, CR LF, telnet's opening bytes, an HTTP request, lines of 400 and 401 bytes, and a script that closes its end partway through a line.
- **Floods** of blank lines, bad names, charts, chat and changes, with up to 190 listeners who read or didn't. The works kept at least 95% of their pace, another player's `look` took 62 ms at worst, and memory stayed under 10 MB.
- **Limits.** The three time limits, in real time and with news arriving. A full house, named and silent, and 199 players leaving at once. 392 deliveries in a row, in a steady 3 MB.

### For the owner to decide
Each of these follows README.md or NOTES.md, but could hurt a player.
1. **A stranger can undo everyone's work.** A newcomer typed `tip reds scrap` and `remove thin`, which threw away 104 sorted beads and added 31 coins to the common bill. There are no passwords, so they had taken the name of a player who had just left, and the news goes by that name.
2. **Chat can push the game's news out of reach.** `say` has no limit, and shares the 256 lines that are kept. While one player flooded it, another who read a little too slowly was told `You missed …` some 200 times in 6 seconds. What's missed may be a change to the machine or a new delivery. Players who kept up missed nothing.
3. **A bin named twice counts once,** which is NOTES.md's open question. With 32 red beads in `a`, `fill 1 a a` gets `That bin has 32 red, and the order needs 50.` That's the safe answer, and I found no harm in it.

Two more are as you've already decided: one person could take all 200 places, and a restart lost the machine and the books.

## 2027-01-07, a second look (ef6191c)
**One small bug, in a notice, and none in the game.** This went where the review above didn't, again on the built server, over TCP.

### The bug: a player is told of a missed line that they didn't miss
- **Input.** Start with `--shake-ms 60000`, so that there's no other news. ann sends `build sieve f 3`, and then 300,000 lines of `knock f` without reading, which holds up her replies. Four seconds later, bob joins and says 255 things, which makes 256 lines of news. Then ann reads everything.
- **The right answer** is those 256 lines, with no notice. NOTES.md says that a player "is told how many they missed", and she missed none. With `look f` in place of `knock f`, that's what she gets.
- **What it did.** She got all 256 lines and all of her replies, but also `* You missed 1 line.` When bob said 299 things, she missed 44 lines and was told 45. With `look f`, she was told 44.

Nothing is lost by it. I only saw it with a script whose replies were held up, and only ever one line too many.

### What else I tried
- **Motors and the books.** A script played for profit on three seeds, for 159 deliveries, with 1,105 sales and 493 motors, 104 of them on the hopper. Over some 93,000 shakes, each poured the right number of beads, no part lost more than its pace, and each motor ended with its delivery or its part. The replies to `motor`, the till, the closing lines and `books` agreed with the script's own sums, which took the dumped count from the server. In 71 deliveries the till couldn't cover what was due.
- **Charts.** 1,500 small ones, of all four measures, agreed with `sample`, row by row.
- **Many at once.** Up to 199 players sent changes in the same instant, up to 1,194 in all, and everyone heard every one. A slow reader's commands were carried out promptly during a flood of chat, and what they heard and were told that they'd missed added up to all 40,000 lines.
- **Long scripts.** 20,000 to 30,000 questions in one go, with up to 82 MB of replies read late, were all answered in under 4 MB of memory. Lines after `quit` did nothing.
- **Odd text.** Players named `GET`, `POST` and `you`, Unicode spaces around `say`, joined emoji, direction marks, sizes such as `.5` and `3,0`, `scrap` used as a part, and a chute that leads to itself.
- **Hosting.** IPv6, a port in use, options past their limits, the largest seed, and pausing the process. With a hard limit of 256 open files there are only 96 places, and the server's log says so.

### For the owner to decide
1. **The advice for old beads costs coins, and doesn't say so.** A newcomer to a server that has stood idle is told `To clear them out: tip hopper scrap`. Doing that put 55 coins on the common bill. The wording is your ticket's, from before there were bills.
2. **Half a name holds a place for 5 minutes.** A caller who sent `an` with no line end was let go after 300 seconds, and not after the minute that's allowed for a name. NOTES.md can be read either way.
