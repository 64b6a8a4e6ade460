# Notes

## Open questions
There are none.

## Rules that must always hold
1. Each game counts exactly once. Sending it again adds nothing, and a game that was confirmed is never lost, whatever its date.
2. The order in which games were entered never changes the ranking.
3. Two students are compared exactly when a chain of games joins them.
4. Every answer comes from one finished fit. Once the server listens, nobody waits for a fit in order to get a handicap.
5. Every rating is finite, even for a student who has never lost.
6. A suggested handicap never gives the head start to the stronger student, and makes the game as even as it can be without allowing a draw.
7. Asking about a disputed game changes nothing, and shows the ranking as if that game had never been entered.
8. The saved fit is never older than the last one, or ahead of the games.
9. `OK` in reply to a GAME means that this very game is saved and hasn't been voided.
10. A refused GAME changes nothing. `ERR down` isn't a refusal, since the game may have been saved.

## Other rules
- A student exists from their first game. There's no enrollment, so a mistyped name is a new student until that game is voided.
- A game can't be dated on a day that hasn't begun in any time zone.
- Any other reason to refuse a GAME comes before `ERR early_date`, except for `ERR full`.
- A game from before 1950 that's already saved counts until it's voided, and sending it again gets the same reply as any other saved game.
- A voided game's id stays taken, and a second VOID gets `OK voided`. Voided games still use up the room for a million.
- A ranking and a suggestion use each student's rating on the last day that they played, however long ago that was.
- Students with the same whole rating share a place, and are listed by name. In a match between them, the first by name takes Black.
- Groups are listed from the largest, and then by their first name. Their numbers can change from one fit to the next.
- A suggestion never allows a draw. It uses komi for gaps between stones and beyond the ninth. A gap over 2,000 gets the largest handicap, and `black_wins` then shows that the game isn't even.
- A FIT that arrives during an older fit shows that one's progress first, and then its own.
- Two WITHOUT calls run at a time. Others wait up to a minute, and then get `ERR busy`. One ends if its caller leaves, or reads nothing for a minute. A shutdown gives those who wait `ERR stopping`.
- A connection that's idle for five minutes is closed, and so is one that takes over 30 seconds to finish a line. A line that's cut off isn't run.
- A connection whose first line looks like an HTTP request is closed with no reply, even if that line is an `AUTH`.
- When memory runs out, a FIT gets `ERR fit_failed`, and a WITHOUT's connection is reset with no `ERR`.
- A data file that was cut short is refused at startup if the server had shut down cleanly. After a crash it can't be told from an unfinished write, so the server starts without the games that were cut off.
