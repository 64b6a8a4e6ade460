# Notes

## Open questions
None.

## Rules that must always hold
1. Each game and each assessment counts exactly once. Sending it again adds nothing, and one that was confirmed is never lost, whatever its date.
2. The order in which games and assessments were entered never changes an answer.
3. Two students are in one group exactly when a chain of games joins them, and any others are marked as incomparable. Those get a handicap, marked as provisional, exactly when both their groups are anchored.
4. Every answer comes from one finished fit. Once the server listens, nobody waits for a fit in order to get a handicap.
5. Every rating is finite, even for a student who has never lost.
6. A suggested handicap never gives the head start to the stronger student, and makes the game as even as it can be without allowing a draw.
7. Asking about a disputed game or assessment changes nothing, and shows the ranking as if it had never been entered.
8. The saved fit is never older than the last one, or ahead of the games and assessments.
9. `OK` in reply to a GAME or an ASSESS means that this very game or assessment is saved and hasn't been voided.
10. A refused GAME or ASSESS changes nothing. `ERR down` isn't a refusal, since it may have been saved.
11. A student is shown a rank exactly when that fit has an assessment of them, or of someone whom a chain of games joins to them.
12. Each student who's named in a PAIR is in exactly one line of its reply, and nobody else is in any.
13. The order of the names in a PAIR never changes its reply.
14. PAIR lines students up by rating whatever their groups, since games across groups are how groups get joined. A pair that no chain of games joins gets what rule 3 gives it.
15. Only assessments set an anchored group's level. Moving all of a group's assessments by some number of ranks moves each of its ratings by just as much.
16. A line that's cut off is never run.
17. A handicap names each of its two students whose last day is more than 365 days before the latest day that its fit counts, and no other. Today's date plays no part.

## Other rules
- A student exists from their first game or assessment. There's no enrollment, so a mistyped name is a new student until that is voided.
- A game or an assessment can't be dated on a day that hasn't begun in any time zone.
- Any other reason to refuse a GAME or an ASSESS comes before `ERR early_date`, except for `ERR full`.
- An ASSESS with several bad words is refused for the first of them. As with a GAME, a bad word comes before `ERR teachers_only`.
- VOID and WITHOUT answer `ERR unknown_game` for an id that's neither a game's nor an assessment's.
- A game from before 1950 that's already saved counts until it's voided, and sending it again gets the same reply as any other saved game.
- A voided id stays taken, and a second VOID gets `OK voided`. Voided games and assessments still use up the room for a million.
- A ranking and a suggestion use each student's rating on the last day that they played or were assessed, however long ago that was.
- The latest day that makes a student stale may be in any group.
- A rating within 0.01 of a half may be rounded either way, but the same way wherever its group's assessments are moved to.
- Students with the same whole rating share a place, and are listed by name. In a match between them, the first by name takes Black.
- Groups are listed from the largest, and then by their first name. Their numbers can change from one fit to the next.
- A suggestion never allows a draw. It uses komi for gaps between stones and beyond the ninth. A gap over 2,000 gets the largest handicap, and `black_wins` then shows that the game isn't even.
- A MATCH with no handicap gives its two students in order of name, which says nothing about who is stronger.
- A PAIR line is any whose first word is `PAIR`, however it's spaced. Bytes in it that aren't UTF-8 are a malformed name, where in any other request they get `ERR unknown_command`.
- A FIT that arrives during an older fit shows that one's progress first, and then its own.
- Two WITHOUT calls run at a time. Others wait up to a minute, and then get `ERR busy`. One ends if its caller leaves, or reads nothing for a minute. A shutdown gives those who wait `ERR stopping`.
- A connection that's idle for five minutes is closed with no reply.
- A cut-off line that's already over its limit gets `ERR too_long`. One that could still have become a `PAIR`, such as 300 spaces, has a `PAIR`'s limit.
- A connection whose first line looks like an HTTP request is closed with no reply, even if that line is an `AUTH`. A first line that's cut off looks like one if its third word begins with `HTTP/`.
- When memory runs out, a FIT gets `ERR fit_failed`, and a WITHOUT's connection is reset with no `ERR`.
- A data file that was cut short is refused at startup if the server had shut down cleanly. After a crash it can't be told from an unfinished write, so the server starts without the games that were cut off.
