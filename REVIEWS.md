# Reviews

## 2027-01-07, after `fill` from several bins (6983fb9)
**No bug found.** All of this was tried on the built server, over TCP.

- **Fills.** 3,000 drawn fills on each of two runs over 40 seeds, with empty and repeated bins, were compared with sums of `inspect`. Every reply and every bin agreed, in about 250 sales a run, of up to 250 beads. Also tried: the order of refusals, huge and signed order numbers, one bin named 195 times, and README.md's walk-through, begun at seven different times.
- **Six players at once** gave random commands for 41 deliveries. The beads always added up, and the till and each account agreed with the news. That run had only one sale and one motor.
- **Odd text.** Parts named `over`, `through` and `and`, settings at and past their limits, control characters, bad UTF-8, CR LF, telnet's opening bytes, an HTTP request, lines of 400 and 401 bytes, and a script that closes its end partway through a line.
- **Floods** of blank lines, bad names, charts, chat and changes, with up to 190 listeners who read or didn't. The works kept at least 95% of their pace, another player's `look` took 62 ms at worst, and memory stayed under 10 MB.
- **Limits.** The three time limits, in real time and with news arriving. A full house, named and silent, and 199 players leaving at once. 392 deliveries in a row, in a steady 3 MB.

### For the owner to decide
Each of these follows README.md or NOTES.md, but could hurt a player.
1. **A stranger can undo everyone's work.** A newcomer typed `tip reds scrap` and `remove thin`, which threw away 104 sorted beads and added 31 coins to the common bill. There are no passwords, so they had taken the name of a player who had just left, and the news goes by that name.
2. **Chat can push the game's news out of reach.** `say` has no limit, and shares the 256 lines that are kept. While one player flooded it, another who read a little too slowly was told `You missed …` some 200 times in 6 seconds. What's missed may be a change to the machine or a new delivery. Players who kept up missed nothing.
3. **A bin named twice counts once,** which is NOTES.md's open question. With 32 red beads in `a`, `fill 1 a a` gets `That bin has 32 red, and the order needs 50.` That's the safe answer, and I found no harm in it.

Two more are as you've already decided: one person could take all 200 places, and a restart lost the machine and the books.
