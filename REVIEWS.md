# Reviews

## 2027-01-09, at d387f2a, after PAIR
**No bug found.**

### What I tried, on the built server
- The ticket's cases and README.md's session. Lines at 256 and 4,096 bytes and one over, with CRLF, in pieces and back to back. Odd spaces, bytes, names, dates, komi and ranks, and a stranger sending each teacher's request.
- 300 random academies against a separately written fit, with voids and restarts: `RANKING`, `CURVE`, `WITHOUT`, and 4,500 pairings with ties, unrated names and several groups. All agreed.
- Awkward fits of 100,000 to a million entries: long ladders, wrong years and komi, and assessments that contradict the games. All settled within 26 rounds. The slowest took 44 s.
- Eight teachers and two callers of `PAIR` at once, through eight kills and shutdowns. None of 117,000 confirmed games was lost, and each fit always gave the same pairing. A flood of full `PAIR` lines held up a suggestion by 3 ms at most.
- A `WITHOUT` and a stalled `RANKING` while newer fits were published. A data folder that was cut short, damaged, linked, opened twice, and moved or replaced while in use. Too little memory.

### For the owner to decide
README.md or NOTES.md names each of these gaps, so none counts as a bug, but each could hurt a user. Games and assessments below are on one day, and games have no stones and a komi of 6.5.

1. **`PAIR` can leave a whole class with no handicaps.** Ann beats Bo, and Cy beats Di. `PAIR ann bo cy di` gives `MATCH incomparable first=ann second=cy` and `MATCH incomparable first=bo second=di`, though Ann and Bo could have an even game, and so could Cy and Di. That's likely after a new class's first round. The ticket shows no such line, so a client that's written from it won't find `black=`. Ratings that can't be compared also decide the `BYE`, which has no mark. This is the open question in NOTES.md.
2. **A beginner who hasn't been assessed can be paired as the strongest.** Ann is assessed at 25k and Cy at 10k. Bo, a newcomer, beats Ann once, and is shown as 6k. `PAIR ann bo cy` has Bo give Cy five stones, as `incomparable provisional` with `black_wins=0.50`. Bo's `uncertainty=500` is in `RANKING`, but not in the pairing.
3. **One game between two circles gives an unmarked handicap.** Two pairs each split 200 games, and there's one game between the pairs. All four get `uncertainty=25`, and `SUGGEST` gives three stones across them with `black_wins=0.50`. `PAIR` uses the same handicaps.
4. **A rating never goes stale.** A student who was last assessed ten years ago is paired by that rating, and still shows `uncertainty=100`. A `MATCH` line has no date to warn of it.
5. **A data file that's cut short after a crash loses confirmed games.** With 500 games, a kill, and `state.1` cut to half of what it held, the server starts with 245. Its log only says that 39 bytes of an unfinished line were removed.
6. **Tokens can be guessed freely on the academy's network.** One client on the same machine tried 17,000 in a second, and nothing was logged.
7. **A wrong year after 1950 is taken, and slows every later fit and startup.** About 3,000 among a million games took a fit from 15 s to 37 s.

## 2027-01-09, at 0f7fdfa, where the review above didn't look
**No bug found.**

### What I tried, on the built server
- Requests sent in one batch: with the sending side closed, with 20,000 queued behind a `FIT`, and with a long, blank or unknown line among them. Every reply before the bad line arrived, in order. The 30 seconds for a line and the five idle minutes, on the real clock.
- 2,260 random fits of up to about 25,000 entries, with the largest handicaps, long runs of one result, dates across 77 years, and assessments of 30k and 9d. All settled within 28 rounds and 2 s, and no percentage went back.
- A million games whose rounds take over 10 s, as `FIT` and as `WITHOUT`. On one core, with a `FIT` and three `WITHOUT` calls at once, no suggestion waited over 0.13 s, and the third `WITHOUT` got `ERR busy` after a minute. A shutdown during startup, and during a round.
- Folders of 50 and 900,000 games that the server from before assessments wrote, moved to this one and back. The answers stayed the same, and the old server refused a folder only once this one had saved an entry or a void in it.
- Three kills and a shutdown while the store was rewriting its log, each after about 450,000 confirmed voids. Writes that the system refused and then allowed again. Nothing that was confirmed was lost.
- Each data file removed or emptied, an empty folder with `DATA_THERE=1`, a folder that holds other files, one store inside another, and two servers on one port. The server either had all its games or refused to start.
- 5,000 teachers who each sent their own game, a neighbor's and a `FIT`, all at once. Each game was recorded once. With 1.3 million students, 300 strangers stalling a `RANKING`, and 100 asking for it over and over, held up a suggestion by 40 ms at most.

### For the owner to decide
The seven gaps above still stand, since no code has changed. README.md or NOTES.md names each of these too, so none counts as a bug. I reproduced each, with games of no stones and a komi of 6.5.

8. **Classmates who haven't been assessed drag an assessed student's rank with them.** In a class of 24, each pair splits two games, and one student is assessed at 25k that same day. That student is shown as 17k with `uncertainty=54`, and the rest of the class at about 15k. `SUGGEST` has them give eight stones to a newcomer who is also assessed at 25k, as `incomparable provisional`. README.md only warns of the pull on the unassessed students' own ranks.
9. **A second assessment on one day doesn't correct the first.** Ann is assessed at 5k and at 5d, as by a slip of one letter, and beats another 5k once. She's shown as 1d with `uncertainty=70`, and gives that 5k five stones, with no mark. Only her `CURVE` shows the two, and the wrong one has to be voided.
10. **A class that improves together keeps its old ranks, and they look sure.** Six students are assessed at 20k, and then split their games monthly for 21 months. The one that I looked at ends at 20k with `uncertainty=79`, and takes nine stones from a newcomer who is assessed at 10k, whatever the class has gained.
11. **A file of games with no newline at its end loses its last game, with no `ERR`.** Send `AUTH` and two `GAME` lines, the second without its newline, and close the sending side. The replies are `OK teacher=sato` and one `OK recorded`, and the connection closes normally. Only counting the replies shows it.
12. **A game that's entered under two ids counts twice, with no warning.** One win sent as `g1` and again as `g01` takes a suggestion from four stones to five.
13. **After a restart, nobody gets a handicap until the last fit has been made again.** With a million games among 500 students who play their nearest in strength, the server took 43 s to start listening, on one core.
14. **After starting from a copy, one fit number can give two answers.** `fit=4` gave five stones before the copy was restored, and six after it and one new game. A client that keeps answers by `fit=` would show the old one.
