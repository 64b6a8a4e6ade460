# Academy ratings over time

A TCP server that rates a go academy's students from their handicap games. Teachers enter dated results and assess students' ranks, and a fit works out every student's strength on every day that they played or were assessed. While it runs, the server goes on suggesting even matches, pairing classes and streaming curves and rankings from the last finished fit.

    stet build
    TEACHERS=sato:change-me-to-a-random-token tmp/main --listen 127.0.0.1:7000 --data data

`TEACHERS` is a list of `name:token` pairs, with commas between. The connection isn't encrypted, so listen only on a network that you trust. There are no limits for each address on the academy's network, so one machine there can guess tokens freely, or hold every connection.

## A session
Connect with any line-based client, and type the lines that are marked `>`.

    > AUTH change-me-to-a-random-token
    OK teacher=sato
    > GAME g1 2026-03-01 ann bo 0 6.5 black
    OK recorded
    > GAME g2 2026-04-01 bo ann 0 6.5 white
    OK recorded
    > GAME g3 2026-03-01 di eve 0 7 draw
    OK recorded
    > FIT
    PROGRESS fit=3 round=0 percent=0
    PROGRESS fit=3 round=1 percent=14
    PROGRESS fit=3 round=2 percent=29
    PROGRESS fit=3 round=3 percent=56
    PROGRESS fit=3 round=4 percent=100
    OK fit=3 games=3 students=4
    > SUGGEST ann bo
    OK fit=3 black=bo white=ann stones=5 komi=1.5 gap=438 black_wins=0.50
    > SUGGEST ann di
    OK fit=3 incomparable
    > CURVE bo
    POINT rating=1284 uncertainty=342 date=2026-03-01
    POINT rating=1281 uncertainty=346 date=2026-04-01
    OK fit=3 points=2
    > RANKING
    GROUP number=1 students=2 incomparable=2
    RANK place=1 name=ann rating=1719 uncertainty=346 date=2026-04-01
    RANK place=2 name=bo rating=1281 uncertainty=346 date=2026-04-01
    GROUP number=2 students=2 incomparable=2
    RANK place=1 name=di rating=1502 uncertainty=285 date=2026-03-01
    RANK place=2 name=eve rating=1498 uncertainty=285 date=2026-03-01
    OK fit=3 games=3 students=4

## Assessing students
Games only say how far apart students are, so when a whole class improves, their games hide it. Assessments tie the ratings to kyu and dan. **Assess each student when they join, and again each term.**

Here the session goes on. Bo is assessed, and Cy joins at about 20 kyu, and gets a handicap for a first game. The `PROGRESS` lines are left out.

    > ASSESS a1 2026-04-01 bo 15k
    OK recorded
    > ASSESS a2 2026-04-08 cy 20k
    OK recorded
    > FIT
    OK fit=5 games=3 students=5 assessments=2
    > CURVE cy
    ASSESSED id=a2 date=2026-04-08 rank=20k
    POINT rating=100 uncertainty=100 date=2026-04-08 rank=20k
    OK fit=5 points=1
    > SUGGEST cy bo
    OK fit=5 incomparable provisional black=cy white=bo stones=6 komi=6.5 gap=500 black_wins=0.50

A group is *anchored* if the fit has an assessment of any of its students. Its `RANK` and `POINT` lines then have `rank=`, which is the rank nearest to the rating shown, from 30k to 9d, and the stronger on a tie. Only games make chains, so assessments never join groups.

Ranks have two limits:
- **They lag when assessments stop.** Whatever the whole class has gained since its last assessments doesn't show.
- **A group's ranks are only as good as its assessments, and the games that lead to them.** Assessments alone set its level, and a student who hasn't been assessed is taken to start near the rest of the group. So **a student who's far from the rest of their group needs an assessment.** Above, Ann has only beaten a 15k twice, and is shown as 10k, however strong she is. And if a 25k is the only assessed student in an even class of 24, and has lost her only game, all the rest are shown as 18k.

## Pairing a class
`PAIR` takes the students who are present, in any order, and lines them up by their latest whole ratings, strongest first and equals by name. The first plays the second, the third plays the fourth, and so on. Here the session goes on.

    > PAIR fay eve di bo
    MATCH black=eve white=di stones=0 komi=5.5 gap=4 black_wins=0.51
    BYE name=bo
    UNRATED name=fay
    OK fit=5 matches=1

If the weakest is left over, they get the `BYE`, and play the teacher. Names that the fit doesn't have are left out of the line-up, and listed in order as `UNRATED`.

Two students whom no chain of games joins are marked as `SUGGEST` marks them. They get a provisional handicap if both their groups are anchored, and otherwise none, so the teacher has to choose one. `matches` counts these lines too.

    > PAIR ann bo cy di
    MATCH incomparable first=ann second=di
    MATCH incomparable provisional black=cy white=bo stones=6 komi=6.5 gap=500 black_wins=0.50
    OK fit=5 matches=2

Pairing has two limits:
- **It doesn't remember earlier rounds,** so it may give the same pairs again. `PAIR` saves nothing.
- **The line-up takes no notice of groups,** though ratings from two groups say little about who is stronger unless both are anchored.

## Stale ratings
A student is *stale* when their last day in the fit is more than 365 days before the latest day of any game or assessment that the fit counts. Today's date plays no part. A `SUGGEST` reply or `MATCH` line that gives a handicap to a pair with a stale student ends with `stale=` and their names, in order. The handicap is the usual one, so **assess that student again.** Here the session goes on, again with no `PROGRESS` lines.

    > ASSESS a3 2016-03-01 gus 12k
    OK recorded
    > FIT
    OK fit=6 games=3 students=6 assessments=3
    > SUGGEST gus bo
    OK fit=6 incomparable provisional black=bo white=gus stones=4 komi=6.5 gap=300 black_wins=0.50 stale=gus

If both are stale, there's a comma between them, as in `stale=ann,di`. No other line has the mark.

## The protocol
A request is one line of at most 256 bytes, except that a `PAIR` may have 4,096, and `AUTH` has room for a token of 16,384. Its reply is any number of lines of data, and then one that begins with `OK` or `ERR`. A connection makes one call at a time, so open more for calls that should run side by side.

**End every line with a newline, even a file's last.** A line that's cut off is never run, since `VOID g1` may be the start of `VOID g12`. If the client closes its sending side partway through a line, or takes over 30 seconds to finish one, it gets `ERR unfinished_line` after the replies to its earlier lines.

| Request | Who | What it does |
|-|-|-|
| `AUTH token` | anyone | Signs this connection in as a teacher. The token is the rest of the line, so it may have spaces in it. |
| `GAME id date black white stones komi winner` | teachers | Saves a result, and replies `OK recorded` once it's on disk. The same game again gets `OK duplicate`, or `ERR voided` if it has been voided. A different one with that id gets `ERR conflict`. |
| `ASSESS id date name rank` | teachers | Saves a student's rank on that day, with the same replies as `GAME`. A rank is `30k` to `1k` or `1d` to `9d`, written just so, and anything else gets `ERR bad_rank`. |
| `VOID id` | teachers | Stops a game or an assessment from counting, from the next fit on. That's final, so if you voided it by mistake or want to correct it, enter it under a new id. |
| `FIT` | teachers | Fits all the games and assessments confirmed so far, with a `PROGRESS` line for each round. Callers share a fit, and it goes on if they leave. |
| `WITHOUT id` | teachers | Fits the current fit's games and assessments again but for that one, and shows that ranking with each student's `was_place` and `was_rating`. A student who had nothing else gets an `UNRATED` line. It changes nothing. |
| `SUGGEST name name` | anyone | Gives colors, stones and komi for an even game, or `incomparable`. If the two are incomparable but both their groups are anchored, it says `incomparable provisional`, and gives a handicap to start from. |
| `PAIR name name ...` | anyone | Pairs a class, as above. Fewer than two names get `ERR bad_arguments`, a name that's given twice `ERR same_student`, and a malformed one `ERR bad_name`. The first of those that applies wins. |
| `CURVE name` | anyone | Streams an `ASSESSED` line for each of the student's assessments in the fit, by date and then id, and then a `POINT` for each day that they played or were assessed. |
| `RANKING` | anyone | Lists each `GROUP` of comparable students, by their latest ratings. `incomparable` counts the students outside it. |

- An id or a name is 1 to 32 of `a-z`, `0-9`, `-`, `_` and `.`. Stones go from 0 to 9, and komi from -150 to 150 in halves. The winner is `black`, `white` or `draw`.
- A game is its id, such as its score sheet's number. One that's entered under two ids counts twice. The same goes for an assessment, and the two share one set of ids.
- The first day for a game or an assessment is 1950-01-01. A new one that's dated earlier gets `ERR early_date`, and its id stays free. A wrong year after that can't be told from a true one, so it's taken.
- `fit=N` names the fit that an answer came from. N is its *revision*, which is how many games and assessments had been recorded or voided when it began. New ones change no answer until the next `FIT`.
- In the last line of `FIT`, `RANKING` and `WITHOUT`, `games` counts games alone and `students` everyone rated. It ends with `assessments=N` if that fit has any.
- src/rejection.stet lists the words that follow `ERR`. After `unknown_command`, `bad_token`, `too_long`, `unfinished_line`, `stopping` or `down`, the server closes the connection. `down` means that a write may not have been saved. It's always safe to send a request again.

## The model
This is Whole-History Rating, on Elo's scale, where a lead of 400 points gives odds of ten to one. Its numbers are fixed. They come from go's customs, and weren't fitted to the academy's games.
- Black's head start is `max(stones, 1) - 1 + (6.5 - komi) / 13` stones, and a stone is worth 100 points. A draw is half a win.
- 1d is worth 2100 and ranks are 100 apart, so 1k is 2000 and 30k is -900. An assessment is evidence of the rating on its day, centered on the rank's worth, with a standard deviation of 100. Several on one day each count.
- A student with no assessment in the fit is pulled, on their first day, toward their group's *starting level*, with a standard deviation of 500. One who has any has no such pull. Either keeps an unbeaten student's rating finite.
- An anchored group's starting level is the plain average, over all its students, of each one's rating on their own first day. It moves with the ratings, and the fit allows for that. Any other group starts at 1500.
- Over n days a student's strength drifts with a standard deviation of 15√n.
- A fit finds the likeliest ratings for all students and days together, to within 0.01, and shows them as whole numbers.
- `uncertainty` is one standard deviation on that date, taking the opponents' ratings and the starting level as they were fitted. So it leaves out doubt about the level of a whole circle of students who seldom play anyone else. **A suggestion between two circles that few games join can be stones out, however small their uncertainties are.**

The server holds a million games and assessments in all. With a million games, from 2,000 students over ten years, a fit took 12 s on a four-core machine, and no suggestion waited over 20 ms beside it. It took 19 s when students only played those nearest in strength, and over a minute when 3,000 of those games also had the wrong century, as games in an older data folder can. With 60,000 assessments among the million it took 6 s. With just one, it takes about a quarter longer than with none. A fit of a million needs about 0.5 GB of memory, or 1.5 GB with two `WITHOUT` calls beside it. Startup makes the last fit again before it listens, so it refuses connections for about as long as that fit took.

## Copying the data
Copy the data folder only while the server is stopped, since a running one can change its files partway through the copy.
1. Stop the server with Ctrl-C or SIGTERM, and wait for it to exit.
2. Copy the whole folder, as in `tar -czf copy.tar.gz data && sync`. Give each copy a new name, and keep it on another machine. It has the students' names, games and assessments, but no tokens.
3. Start the server again.

To start from a copy:
1. Stop the server, and move any data folder aside, as in `mv data data.before`. Never unpack a copy over one.
2. Run `tar -xzf copy.tar.gz`, and keep the archive.
3. Start the server as usual, with `DATA_THERE=1` beside `TEACHERS`. It then refuses to start if the folder is missing, where it would otherwise begin with no games.

The server has the games, assessments, voids and fit that it had when the copy was taken. Send any later `GAME`, `ASSESS` and `VOID` lines again, which is safe even for those that it has, and then `FIT`. The fit numbers since the copy are used again, and may name different games.

A data folder from before there were assessments opens as it is. But once this server has saved a game, an assessment or a void in it, the older server refuses it, so take a copy first if you may want to go back. A folder from before starting levels opens too, and its saved fit follows today's model from startup, under the same number.

## How sure is it?
The proofs take the store and Stet's other libraries at their word, and assume that only this server has written the data folder. The rules below share three gaps, which are only tested:
- **Reading a request:** that each line starts the right job, on the very game, assessment or students that it names.
- **Writing a reply:** that the answer which was worked out is the one that's sent, with the right words and its lines in the right order.
- **Finishing:** that a fit comes to an end. The proofs are about calls that do.

**Proved**
- **Entering games and assessments.** All of this holds for assessments too, which share the games' ids and room.
  - A game is only accepted, as new or as a duplicate, if that very game is then saved and not voided. One that's refused changes nothing.
  - Sending a game again adds nothing, and a saved game is never changed or removed.
  - No game from before 1950 is ever added. One that's already saved is treated like any other when it's sent again, voided or given to a fit.
  - There's room for a new game exactly when fewer than a million are saved, though saving it can still fail.
  - A new game counts from the next revision, and a voided one stops counting from the next. Neither changes which other games count, and nothing changes the games of a past revision.
- **Each game and assessment counts once.** A fit is given each one that counts at its revision, once, and no other. Adding them up and numbering them loses none, adds none, and gives none to the wrong student or day. The fit rates each student on just the days that they played or were assessed. The arithmetic that turns those into ratings is only tested, including that it uses them all, what a head start, a result or an assessment is worth, and who is pulled toward what level.
- **The order of entry changes nothing.** The same games and assessments in any order give the same fit, down to every rating and place.
- **Chains.** Two students are in one group exactly when a chain of the fit's games joins them. A student is anchored exactly when the fit has an assessment of someone in their group, who may be that student.
- **Ranks.** Anchored students are given a rank, and no others are. It's the nearest to their rating, and the stronger on a tie. The `ASSESSED` lines are only tested.
- **Rankings.** Each student is listed once, under their own group's heading. The heading counts that group, and all other students as incomparable. A place is one more than the number of students in the group who have a higher latest rating.
- **Suggestions.** `SUGGEST` answers for any two students of the fit, and says `incomparable` exactly when they're in different groups. It then adds a provisional handicap exactly when both are anchored. The weaker student takes Black, or between equals the first by name. The handicap rules out a draw, and no other that does is fairer for the gap in their ratings. `black_wins` is only tested.
- **Stale ratings.** A student is stale exactly when the fit has a game or an assessment from more than 365 days after their last. A suggested or paired handicap lists just those of its two students who are, in order of name. Writing that list as `stale=` is only tested.
- **Pairing.** Each student who's named is placed once, in a match, as the bye or as unrated, and nobody else is. Just those whom the fit doesn't have are unrated. The rest are paired off from the highest rating down, equals by name, and only the last can get the bye. Each pair gets the colors and handicap that `SUGGEST` would give, if any, and is marked as incomparable or provisional by the same rule. The order of the names changes nothing in a pairing, but that it changes no refusal is only tested. `PAIR` saves nothing.
- **One finished fit.** A request picks up the current fit at most once, so a newer one can't get into its answer halfway. `SUGGEST`, `PAIR`, `CURVE` and `RANKING` start no fit and don't wait for one to end. A fit is only used once it has passed the solver's test for being finished, but that this means within 0.01 is only tested. It was made from the revision that it names, and never replaces a newer fit.
- **Disputes.** `WITHOUT` saves nothing, and leaves the current fit as it is. It works out the very fit that a server would make if it had never had that game or assessment, or had voided it. That the ranking in its reply comes from that fit is only tested, and so are the `was_` fields and the `UNRATED` lines. Once a write to its caller has failed, it starts no further round of the fit.
- **Whole lines.** A request is read up to its newline, so it's never a line that was cut off. Reading one never takes a connection for closed or idle while part of a line is waiting. That the client is then sent the right `ERR` is only tested.
- **Teachers.** A connection that isn't signed in saves nothing and starts no calculation, and it's only signed in if the library's token check passes. That a new connection begins signed out is only tested.

**Checked as the server runs, and not proved**
- On every fit: that it settled within 500 rounds, and that every rating is finite. Otherwise the caller gets no result, and answers go on coming from the last fit.
- On every save: that the saved fit is never older than the last one, or ahead of what's been entered. A change that broke this would be refused.

**Only tested**
- The ratings and uncertainties, against a slow, plain fit, and against made-up students whose true strengths are known. That includes a million straight wins.
- That moving all of a group's assessments moves each of its ratings by just as much, and no other group's.
- Parsing requests and wording replies. Random runs of commands and power failures are compared with a plain list of games and assessments.
- That confirmed games, assessments, voids and fits survive crashes, power failures and a bad disk, and that `FIT` has everything that was confirmed before it.
- That a copy of the data folder has all that was confirmed before it was taken.
- That calls beside a fit are answered promptly, and that teachers who act at once get consistent answers.
- The limits on `WITHOUT`: two at a time, `ERR busy` after a minute, and a turn coming free when its caller leaves or stops reading. Also the five idle minutes, and `ERR busy` when there are too many connections.
- That any token the server starts with signs its teacher in, and that a token is never sent back, logged or saved.

**Not tested:** the `ERR busy` for too many wrong tokens. Wrong tokens are only limited from a public address, so make tokens long and random.

test/academy.py runs the built server on 100,000 games, and test/assessed.sh with assessments too. Both send a `PAIR` of 4,096 bytes. test/one_assessment.py gives it large groups that each have one assessment. test/full.py fills it with games, and test/crowd.py with connections. test/half_close.py cuts its lines off. test/data_before_first_day.py starts it on a data folder from before there was a first day, test/data_before_assessments.py on one from before assessments, test/data_before_starting_levels.py on one from before starting levels, and test/copy_data.py on a copy that's taken as above. slow/largest.sh fits a million games and assessments in a few shapes.
