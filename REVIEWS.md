# Reviews

## 2027-01-09, at d387f2a, after PAIR
**No bug found.**

### What I tried, on the built server
- The ticket's cases and README.md's session. Lines at 256 and 4,096 bytes and one over, with CRLF, in pieces and back to back. Odd spaces, bytes, names, dates, komi and ranks, and a stranger sending each teacher's request.
- 300 random academies against a separately written fit, with voids and restarts: `RANKING`, `CURVE`, `WITHOUT`, and 4,500 pairings with ties, unrated names and several groups. All agreed.
- Awkward fits of 100,000 to a million entries: long ladders, wrong years and komi, and assessments that contradict the games. All settled within 26 rounds. The slowest took 44 s.
- Eight teachers and two callers of `PAIR` at once, through eight kills and shutdowns. None of 117,000 confirmed games was lost, and each fit always gave the same pairing. A flood of full `PAIR` lines held up a suggestion by 3 ms at most.
- A `WITHOUT` and a stalled `RANKING` while newer fits were published. A data folder that was cut short, damaged, linked, opened twice, and moved or replaced while in use. Too little memory.

### For the owner to decide
README.md or NOTES.md names each of these gaps, so none counts as a bug, but each could hurt a user. Games and assessments below are on one day, and games have no stones and a komi of 6.5.

1. **`PAIR` can leave a whole class with no handicaps.** Ann beats Bo, and Cy beats Di. `PAIR ann bo cy di` gives `MATCH incomparable first=ann second=cy` and `MATCH incomparable first=bo second=di`, though Ann and Bo could have an even game, and so could Cy and Di. That's likely after a new class's first round. The ticket shows no such line, so a client that's written from it won't find `black=`. Ratings that can't be compared also decide the `BYE`, which has no mark. This is the open question in NOTES.md.
2. **A beginner who hasn't been assessed can be paired as the strongest.** Ann is assessed at 25k and Cy at 10k. Bo, a newcomer, beats Ann once, and is shown as 6k. `PAIR ann bo cy` has Bo give Cy five stones, as `incomparable provisional` with `black_wins=0.50`. Bo's `uncertainty=500` is in `RANKING`, but not in the pairing.
3. **One game between two circles gives an unmarked handicap.** Two pairs each split 200 games, and there's one game between the pairs. All four get `uncertainty=25`, and `SUGGEST` gives three stones across them with `black_wins=0.50`. `PAIR` uses the same handicaps.
4. **A rating never goes stale.** A student who was last assessed ten years ago is paired by that rating, and still shows `uncertainty=100`. A `MATCH` line has no date to warn of it.
5. **A data file that's cut short after a crash loses confirmed games.** With 500 games, a kill, and `state.1` cut to half of what it held, the server starts with 245. Its log only says that 39 bytes of an unfinished line were removed.
6. **Tokens can be guessed freely on the academy's network.** One client on the same machine tried 17,000 in a second, and nothing was logged.
7. **A wrong year after 1950 is taken, and slows every later fit and startup.** About 3,000 among a million games took a fit from 15 s to 37 s.
