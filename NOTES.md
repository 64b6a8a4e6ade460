# Notes

## Open questions
None.

## Rules that must always hold
1. Each game and each assessment counts exactly once. `OK` means that this very entry is saved and not voided, and it's then never lost, whatever its date. One that's sent again or refused changes nothing. `ERR down` isn't a refusal, since the entry may have been saved.
2. Neither the order of entry nor the order of the names in a PAIR ever changes an answer.
3. Two students are in one group exactly when a chain of games joins them. Any others are marked as incomparable, and get a provisional handicap exactly when both their groups are anchored. That goes for PAIR too, which lines students up whatever their groups, since games across groups are how groups get joined.
4. Only assessments give a group ranks and set their level. A student is shown a rank exactly when their group is anchored, and moving all its assessments by some number of ranks moves each of its ratings by just as much.
5. Every answer comes from one finished fit, and once the server listens, nobody waits for a fit to get a handicap. The saved fit is never older than the last one, or ahead of the entries.
6. Every rating is finite, even for a student who has never lost.
7. A handicap never gives the head start to the stronger student, and makes the game as even as it can be without allowing a draw.
8. A handicap names each of its two students whose last day is more than 365 days before its fit's latest, and no other. Today's date plays no part.
9. Each student who's named in a PAIR is in exactly one line of its reply, and nobody else is in any.
10. Asking about a disputed entry changes nothing, and shows the ranking as if it had never been entered.
11. A line that's cut off is never run.

## Other rules
- A student exists from their first entry. There's no enrollment, so a mistyped name is a new student until that entry is voided.
- An entry can't be dated on a day that hasn't begun in any time zone.
- An ASSESS with several bad words is refused for the first of them. For any entry, a bad word comes before `ERR teachers_only`, and every other refusal but `ERR full` comes before `ERR early_date`.
- A game from before 1950 in an older data folder is treated like any other saved game.
- A voided id stays taken, and a second VOID gets `OK voided`. Voided entries still use up the room for a million.
- A rating within 0.01 of a half may be rounded either way, but the same way wherever its group's assessments are moved to.
- Students with the same whole rating share a place, and are listed by name. In a match between them, the first by name takes Black.
- Groups are listed from the largest, and then by their first name. Their numbers can change from one fit to the next.
- A handicap uses komi for gaps between stones and beyond the ninth. A gap over 2,000 gets the largest handicap, and `black_wins` then shows that the game isn't even.
- A MATCH with no handicap gives its two students in order of name, which says nothing about who is stronger.
- A PAIR line is any whose first word is `PAIR`, however it's spaced. Bytes in it that aren't UTF-8 are a malformed name, where in any other request they get `ERR unknown_command`.
- A cut-off line that's already over its limit gets `ERR too_long`. One that could still have become a `PAIR`, such as 300 spaces, has a `PAIR`'s limit.
- A FIT that arrives during an older fit shows that one's progress first, and then its own.
- Two WITHOUT calls run at a time. Others wait up to a minute, and then get `ERR busy`. One ends if its caller leaves, or reads nothing for a minute. A shutdown gives those who wait `ERR stopping`.
- A connection gets `ERR busy` if the server has no room for it, and is closed with no reply after five idle minutes.
- A connection whose first line looks like an HTTP request is closed with no reply, even if that line is an `AUTH`. A first line that's cut off looks like one if its third word begins with `HTTP/`.
- When memory runs out, a FIT gets `ERR fit_failed`, and a WITHOUT's connection is reset with no `ERR`.
- A data file that was cut short is refused at startup if the server had shut down cleanly. After a crash it can't be told from an unfinished write, so the server starts without the entries that were cut off, even confirmed ones.
