# Notes

## Open questions
- **When are two entries the same game?** Two students may play twice in a day with the same result, so the teacher gives each game an id, such as its score sheet's number. One game that's entered under two ids counts twice.
- **Do "concurrent calls" share a connection?** Here a connection makes one call at a time, and a client opens another for each call that it wants alongside.
- **How fast do students change, and what is a stone worth?** The spec gives no numbers. Those in README.md are guesses from go's customs, and weren't fitted to an academy's games.

## Rules that must always hold
1. Each game counts exactly once. Sending it again adds nothing, and a game that was confirmed is never lost.
2. The order in which games were entered never changes the ranking.
3. Two students are compared exactly when a chain of games joins them.
4. Every answer comes from one finished fit, and nobody waits for a fit in order to get a handicap.
5. Every rating is finite, even for a student who has never lost.
6. A suggested handicap never favors the stronger student, and no other would make the game more even.
7. Asking about a disputed game changes nothing, and shows the ranking as if that game had never been entered.
