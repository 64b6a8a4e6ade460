# Academy ratings over time

A TCP server that rates a go academy's students from their handicap games. Teachers enter dated results, and a fit works out every student's strength on every day that they played. While it runs, the server goes on suggesting even matches and streaming curves and rankings from the last finished fit.

    stet build
    TEACHERS=sato:change-me-to-a-random-token tmp/main --listen 127.0.0.1:7000 --data data

`TEACHERS` is a list of `name:token` pairs, with commas between. The connection isn't encrypted, so listen only on a network that you trust.

## A session
Connect with any line-based client, and type the lines that are marked `>`.

    > AUTH change-me-to-a-random-token
    OK teacher=sato
    > GAME g1 2026-03-01 ann bo 0 6.5 black
    OK recorded
    > GAME g2 2026-04-01 bo ann 0 6.5 white
    OK recorded
    > GAME g3 2026-03-01 di eve 0 7 draw
    OK recorded
    > FIT
    PROGRESS fit=3 round=0 percent=0
    PROGRESS fit=3 round=1 percent=14
    PROGRESS fit=3 round=2 percent=29
    PROGRESS fit=3 round=3 percent=56
    PROGRESS fit=3 round=4 percent=100
    OK fit=3 games=3 students=4
    > SUGGEST ann bo
    OK fit=3 black=bo white=ann stones=5 komi=1.5 gap=438 black_wins=0.50
    > SUGGEST ann di
    OK fit=3 incomparable
    > CURVE bo
    POINT rating=1284 uncertainty=342 date=2026-03-01
    POINT rating=1281 uncertainty=346 date=2026-04-01
    OK fit=3 points=2
    > RANKING
    GROUP number=1 students=2 incomparable=2
    RANK place=1 name=ann rating=1719 uncertainty=346 date=2026-04-01
    RANK place=2 name=bo rating=1281 uncertainty=346 date=2026-04-01
    GROUP number=2 students=2 incomparable=2
    RANK place=1 name=di rating=1502 uncertainty=285 date=2026-03-01
    RANK place=2 name=eve rating=1498 uncertainty=285 date=2026-03-01
    OK fit=3 games=3 students=4

## The protocol
A request is one line of at most 256 bytes. Its reply is any number of lines of data, and then one that begins with `OK` or `ERR`. A connection makes one call at a time, so open more for calls that should run side by side.

| Request | Who | What it does |
|-|-|-|
| `AUTH token` | anyone | Signs this connection in as a teacher. |
| `GAME id date black white stones komi winner` | teachers | Saves a result, and replies `OK recorded` once it's on disk. The same game again gets `OK duplicate`, and a different one with that id `ERR conflict`. |
| `VOID id` | teachers | Stops a game from counting, from the next fit on. |
| `FIT` | teachers | Fits all the games confirmed so far, with a `PROGRESS` line for each round. Callers share a fit, and it goes on if they leave. |
| `WITHOUT id` | teachers | Fits the current fit's games again but for that one, and shows that ranking with each student's `was_place` and `was_rating`. It changes nothing. |
| `SUGGEST name name` | anyone | Gives colors, stones and komi for an even game, or `incomparable`. |
| `CURVE name` | anyone | Streams a `POINT` for each day that the student played. |
| `RANKING` | anyone | Lists each `GROUP` of comparable students, by their latest ratings. `incomparable` counts the students outside it. |

- An id or a name is 1 to 32 of `a-z`, `0-9`, `-`, `_` and `.`. Stones go from 0 to 9, and komi from -150 to 150 in halves. The winner is `black`, `white` or `draw`.
- `fit=N` names the fit that an answer came from. N is how many games had been recorded or voided when it began. New games change no answer until the next `FIT`.
- src/rejection.stet lists the words that follow `ERR`. After `unknown_command`, `bad_token`, `too_long`, `stopping` or `down`, the server closes the connection. `down` means that a write may not have been saved. It's always safe to send a request again.

## The model
This is Whole-History Rating, on Elo's scale, where a lead of 400 points gives odds of ten to one.
- Black's head start is `max(stones, 1) - 1 + (6.5 - komi) / 13` stones, and a stone is worth 100 points. A draw is half a win.
- A student starts at 1500, with a standard deviation of 500, which is what keeps an unbeaten student's rating finite. Over n days their strength drifts with a standard deviation of 15√n.
- A fit finds the likeliest ratings for all students and days together, to within 0.01, and shows them as whole numbers.
- `uncertainty` is one standard deviation on that date, taking the opponents' ratings as they were fitted. So it leaves out doubt about the level of a whole circle of students who seldom play anyone else.

The server holds a million games. With that many, from 2,000 students over ten years, a fit took 12 s on a four-core machine, and no suggestion waited over 20 ms beside it. Startup makes the last fit again before it listens, so it takes about as long.

## How sure is it?
**Proved**
- Sending a game again adds nothing, a saved game is never changed or removed, and a new one is always taken while there's room.
- The tallies that a fit starts from count each game that they're given exactly once, and are the same for any order of those games. Reading the games out of the store is only tested.
- Two students are put in one group exactly when a chain of games joins them, and a match is suggested exactly for students of one group. Numbering the students for that is only tested.
- In a suggestion, the weaker student takes Black, and no other handicap that rules out a draw is fairer for the gap in their ratings.
- A fit is only made from an estimate that has passed the solver's test for being finished, and publishing a fit never replaces a newer one.
- `WITHOUT` saves and publishes nothing, and a connection that isn't marked as a teacher's saves nothing. Checking the token is only tested.

**Checked on every fit:** that it settled, and that every rating is finite. Otherwise the caller gets no result, and answers go on coming from the last fit.

**Only tested**
- The ratings and uncertainties, against a slow, plain fit, and against made-up students whose true strengths are known. That includes a million straight wins.
- That confirmed games and fits survive crashes, power failures and a bad disk.
- That calls beside a fit don't wait for it, and answer wholly from the old fit or the new one.
- The places in a ranking, and that `WITHOUT` matches a server that never had the game.

test/academy.py runs the built server on 100,000 games, and slow/largest.sh on a million.
