# Academy ratings over time

This TCP server rates a go academy's students, and gives them even games. Teachers assess the students' ranks and enter their handicap games. A *fit* then works out how strong each student was on every day that they played or were assessed. Handicaps, pairings and rankings all come from the last finished fit, so nobody waits for the next one.

## Running a class
Build the server, and start it with a teacher's name and token. `TEACHERS` may have several such pairs, with commas between them.

    stet build
    TEACHERS=sato:change-me-to-a-random-token tmp/main --listen 127.0.0.1:7000 --data data

Connect from another terminal. Any client that sends lines will do, and Ctrl-C leaves this one.

    curl -N telnet://127.0.0.1:7000

Type what follows each `>`. This signs in, assesses four students, enters three games, makes a fit and pairs the class for its next games. A game gives its id, its date, Black, White, the stones, the komi and the winner.

    > AUTH change-me-to-a-random-token
    OK teacher=sato
    > ASSESS a1 2026-03-01 ann 5k
    OK recorded
    > ASSESS a2 2026-03-01 bo 8k
    OK recorded
    > ASSESS a3 2026-03-01 cy 12k
    OK recorded
    > ASSESS a4 2026-03-01 di 15k
    OK recorded
    > GAME g1 2026-03-01 bo ann 3 0.5 black
    OK recorded
    > GAME g2 2026-03-01 di cy 3 0.5 white
    OK recorded
    > GAME g3 2026-03-08 cy bo 4 0.5 black
    OK recorded
    > FIT
    PROGRESS fit=7 round=0 percent=0
    PROGRESS fit=7 round=1 percent=6
    PROGRESS fit=7 round=2 percent=12
    PROGRESS fit=7 round=3 percent=62
    PROGRESS fit=7 round=4 percent=100
    OK fit=7 games=3 students=4 assessments=4
    > PAIR ann bo cy di
    MATCH black=bo white=ann stones=3 komi=-2.5 gap=272 black_wins=0.50
    MATCH black=di white=cy stones=4 komi=-2.5 gap=371 black_wins=0.50
    OK fit=7 matches=2

So Bo takes three stones from Ann, and gets 2.5 points of komi too. After those games, enter them, fit and pair again. **Assess each student when they join, and again each term,** since games only show how far apart students are.

The same fit gives a ranking, a student's curve, or a handicap for any two students.

    > RANKING
    GROUP number=1 students=4 incomparable=0
    RANK place=1 name=ann rating=1569 uncertainty=96 date=2026-03-01 rank=5k
    RANK place=2 name=bo rating=1297 uncertainty=100 date=2026-03-08 rank=8k
    RANK place=3 name=cy rating=952 uncertainty=100 date=2026-03-08 rank=11k
    RANK place=4 name=di rating=581 uncertainty=97 date=2026-03-01 rank=15k
    OK fit=7 games=3 students=4 assessments=4
    > CURVE cy
    ASSESSED id=a3 date=2026-03-01 rank=12k
    POINT rating=948 uncertainty=93 date=2026-03-01 rank=12k
    POINT rating=952 uncertainty=100 date=2026-03-08 rank=11k
    OK fit=7 points=2
    > SUGGEST ann di
    OK fit=7 black=di white=ann stones=9 komi=-17.5 gap=988 black_wins=0.50

Four words matter in what follows. An *entry* is a game or an assessment. A *group* is all the students whom chains of games join, and students of different groups are *incomparable*. A group is *anchored* if the fit has an assessment of any of its students.

## What is proved, and what is only tested
The proofs take Stet's libraries at their word, and assume that only this server has written the data folder. They are about working out an answer. It's only tested that each request starts the right job on what it names, that the answer is sent in the right words and order, and that a fit comes to an end.

**These rules are proved.**
- **An entry is only accepted if that very entry is saved and not voided.** A refused or repeated one changes nothing, and a saved one is never changed or removed. A new one is taken exactly when it's from 1950 on and fewer than a million are saved, unless its date is in the future or saving it fails. Recording or voiding one takes effect from the next revision, and changes no other entry and no past revision.
- **Each entry counts once.** A fit is given just those that count at its revision. Adding them up loses none, and gives none to the wrong student or day. Each student is rated on just the days that they played or were assessed.
- **The order of entry changes nothing,** down to every rating and place.
- **Groups, anchoring and stale students are just as this page defines them.** Only anchored students get a rank, and it's the nearest to their rating.
- **A ranking lists each student once, under their own group,** and counts all other students as incomparable. A place is one more than the number in that group with a higher latest rating.
- **A suggestion gives Black to the weaker student, and rules out a draw.** No other such handicap is fairer for their gap. Any two students of the fit get an answer, which is marked as incomparable, provisional or stale by just the rules below.
- **A pairing places each name once, and no other.** It follows the line-up that's described below, and gives each pair what `SUGGEST` would. The order of the names changes nothing in it.
- **Each answer comes from one finished fit.** `SUGGEST`, `PAIR`, `CURVE` and `RANKING` save nothing, start no fit and wait for none. A fit was made from the revision that it names, has passed the solver's test for being finished, and never replaces a newer one.
- **`WITHOUT` changes nothing.** It makes the very fit that a server without that entry would, and starts no further round once a write to its caller has failed.
- **A request is always a whole line,** and a connection with part of a line waiting is never taken for closed or idle.
- **A connection that isn't signed in saves nothing and starts no fit.** It's only signed in if the library's token check passes.

**These rules are checked as the server runs.** A fit has to settle within 500 rounds with every rating finite, or else answers go on coming from the last one. A save is refused if it would make the saved fit older, or put it ahead of the entries.

**The rest is only tested.**
- The arithmetic of ratings, uncertainties and `black_wins` is compared with a slow, plain fit, and with made-up students of known strength. That covers what each entry is worth, who is pulled toward what level, the accuracy of 0.01, and that moving all of a group's assessments moves its ratings by just as much.
- Whole replies are compared with a plain list of entries, over random runs of requests. That covers refusals, `ASSESSED` lines, and the ranking that `WITHOUT` shows.
- Confirmed entries, voids and fits survive crashes, power failures, a bad disk and copying, and `FIT` has all that was confirmed before it.
- Calls beside a fit are answered promptly, and teachers who act at once get consistent answers.
- The limits on lines, connections and `WITHOUT` hold, and a line that's cut off gets the right `ERR`.
- A new connection is signed out, any token that the server starts with signs its teacher in, and no token is sent back, logged or saved.

The `ERR busy` for too many wrong tokens isn't tested.

`stet prove` checks the proofs, and `stet test --scripts` runs the tests. src/main.tests and src/scenes/ run the whole server on a simulated machine, and the scripts in test/ run the built one, including the example above. slow/largest.sh fits a million entries in several shapes.

## The protocol
A request is one line. Its reply is any number of lines of data, and then one that begins with `OK` or `ERR`. A connection makes one call at a time, so open more for calls that should run side by side.

| Request | Who | What it does |
|-|-|-|
| `AUTH token` | anyone | Signs this connection in as a teacher. The token is the rest of the line, so it may have spaces. |
| `GAME id date black white stones komi winner` | teachers | Saves a result, and replies `OK recorded` once it's on disk. The same game again gets `OK duplicate`, or `ERR voided` if it has been voided. Another entry with that id gets `ERR conflict`. |
| `ASSESS id date name rank` | teachers | Saves a student's rank on that day, with the same replies. |
| `VOID id` | teachers | Stops an entry from counting, from the next fit on. That's final, so enter any correction under a new id. |
| `FIT` | teachers | Fits all the entries confirmed so far, with a `PROGRESS` line for each of the solver's rounds. Callers share a fit, and it goes on if they leave. |
| `WITHOUT id` | teachers | Shows the current fit's ranking without that entry, with each student's `was_place` and `was_rating`. A student who had nothing else gets an `UNRATED` line. |
| `SUGGEST name name` | anyone | Gives colors, stones and komi for an even game. |
| `PAIR name name ...` | anyone | Pairs a class. Fewer than two names get `ERR bad_arguments`, or else a repeated one `ERR same_student`, or else a malformed one `ERR bad_name`. |
| `CURVE name` | anyone | Lists the student's assessments by date and then id, and then a `POINT` for each day that they played or were assessed. |
| `RANKING` | anyone | Lists each group by its students' latest ratings. `incomparable` counts the students outside it. |

**Words.** An id or a name is 1 to 32 of `a-z`, `0-9`, `-`, `_` and `.`, and games and assessments share one set of ids. Stones go from 0 to 9, and komi from -150 to 150 in halves. The winner is `black`, `white` or `draw`. A rank is `30k` to `1k` or `1d` to `9d`, written just so. A new entry from before 1950 gets `ERR early_date`, and its id stays free.

**Lines.** A line may have 256 bytes, except that a `PAIR` may have 4,096, and one that begins with `AUTH` and a space has room for a token of 16,384. End every line with a newline, even a file's last. If the client closes its sending side partway through a line, or takes over 30 seconds to finish one, that line isn't run. It gets `ERR unfinished_line` after the earlier replies.

**Errors.** src/rejection.stet lists the words that follow `ERR`. The server closes the connection after `unknown_command`, `bad_token`, `too_long`, `unfinished_line`, `stopping` or `down`. `down` means that a write may not have been saved. It's always safe to send a request again.

**Fits.** `fit=N` names the fit that an answer came from. N is its *revision*, which is how many entries had been recorded or voided when it began. Later ones change no answer until the next `FIT`. The last line of `FIT`, `RANKING` and `WITHOUT` counts the games and the students, and the assessments if there are any.

**Ranks.** In an anchored group, `RANK` and `POINT` lines have `rank=`. It's the rank from 30k to 9d that's nearest to the rating, and the stronger on a tie.

**Pairings.** `PAIR` lines the students up by their latest whole ratings, whatever their groups, with the strongest first and equals by name. The first plays the second, the third plays the fourth, and so on. One who is left over gets a `BYE name=…` line, and plays the teacher. Names that the fit doesn't have come last, in order, as `UNRATED name=…`.

**Incomparable students.** If both their groups are anchored, they get a handicap that's marked `incomparable provisional`. Otherwise the teacher has to choose one. `SUGGEST` then just says `incomparable`, and `PAIR` gives a line such as `MATCH incomparable first=ann second=eve`, which `matches` counts too.

**Stale students.** A student is *stale* when their last day is more than 365 days before the fit's latest entry, in any group. Today's date plays no part. Their handicaps are the usual ones, but end with the stale names in order, as in `stale=ann,di`. Assess such a student again.

## The model
This is Whole-History Rating, on Elo's scale, where a lead of 400 points gives odds of ten to one. Its numbers come from go's customs, and weren't fitted to the academy's games.
- Black's head start is `max(stones, 1) - 1 + (6.5 - komi) / 13` stones, and a stone is worth 100 points. A draw is half a win.
- 1d is worth 2100 and ranks are 100 apart, so 1k is 2000 and 30k is -900. Each assessment is evidence of the rating on its day, centered on the rank's worth, with a standard deviation of 100.
- A student with no assessment is pulled, on their first day, toward their group's *starting level*, with a standard deviation of 500. That pull or an assessment keeps an unbeaten student's rating finite.
- An anchored group's starting level is the plain average of all its students' ratings on their own first days. It moves with the ratings, so only assessments set the group's level. Any other group starts at 1500.
- Over n days a student's strength drifts with a standard deviation of 15√n.
- A fit finds the likeliest ratings for all students and days together, and shows them as whole numbers. `uncertainty` is one standard deviation on that date, taking the opponents' ratings and the starting level as they were fitted.
- A fit is finished when an error bound shows that every rating is within 0.01 of the likeliest. **Only a fit with an unassessed student in an anchored group may finish without that bound,** since rounding errors can keep it from being met there. Such a fit also finishes after three rounds in a row that each move no rating by more than 0.01, which makes that accuracy likely but not sure.

## Limits
**Ratings**
- Ranks lag when assessments stop. Whatever a whole class has gained since then doesn't show, and its uncertainties stay small. A student who is away keeps the rating and uncertainty of their last day, however long ago that was.
- A student who is far from the rest of their group needs an assessment. One who has only beaten a 15k twice is shown as 10k, however strong she is. If the only assessed student in an even class of 24 is a 25k who lost her only game, all the rest are shown as 18k.
- A handicap between two circles that few games join has no mark, and can be stones out, however small their uncertainties are.
- `PAIR` doesn't remember earlier pairings, so it may repeat them. In a class that hasn't been assessed, it may also pair everyone across groups, with no handicaps, and choose the bye by ratings that can't be compared.

**Mistakes in entries**
- An entry that's sent under two ids counts twice, so use an id such as the score sheet's number.
- A second assessment on the same day doesn't correct the first. Both count until one is voided.
- A wrong year from 1950 on is taken, unless it's in the future, and slows every later fit.

**Size and speed.** The server holds a million entries. On a four-core machine, a million games from 2,000 students over ten years took 12 s to fit, and no suggestion waited over 20 ms beside that. It took 6 s with 60,000 assessments among them, and about a quarter longer with just one than with none. It took 19 s when students only played those nearest in strength, and over a minute when 3,000 of those games also had the wrong century. A slower machine took three times as long. Such a fit needs about 0.5 GB of memory, or 1.5 GB with two `WITHOUT` calls beside it. Startup makes the last fit again, and refuses connections until that's done.

**The network.** Connections aren't encrypted, so listen only on a network that you trust. Wrong tokens are only limited from a public address. A machine on the academy's network can guess tokens freely, with nothing logged, or hold every connection. So make tokens long and random.

## Copying the data
Copy the data folder only while the server is stopped, since a running one can change its files partway through the copy.
1. Stop the server with Ctrl-C or SIGTERM, and wait for it to exit.
2. Copy the whole folder, as in `tar -czf copy.tar.gz data && sync`. Give each copy a new name, and keep it on another machine. It has the students' names and entries, but no tokens.
3. Start the server again.

To start from a copy:
1. Stop the server, and move any data folder aside, as in `mv data data.before`. Never unpack a copy over one.
2. Run `tar -xzf copy.tar.gz`, and keep the archive.
3. Start the server with `DATA_THERE=1` beside `TEACHERS`. It then refuses to start if the folder is missing, where it would otherwise begin with no games.
4. Send any later `GAME`, `ASSESS` and `VOID` lines again, and then `FIT`. The fit numbers since the copy are used again, and may now give other answers.

A folder from any earlier version opens as it is, and its saved fit follows today's model, under the same number. A server from before assessments refuses a folder once this one has saved an entry or a void in it, so take a copy first if you may want to go back.
