# Notes

## Open questions for the owner
- **Which number does a missed game use up?** The brief doesn't say. Here it keeps the number that it had at kickoff, and earns nothing. A new sheet is numbered from the earliest game up, so a latecomer loses the lowest numbers. Some pools take the highest. A game that's added later goes on top of a sheet that's begun, so missing it costs an early player their highest number, and a latecomer a low one.
- **What does a tie earn?** Here, nothing for anybody, and the same goes for a game that's called off.
- **Who wins a week that ends level?** Here the leaders share it. There's no tiebreaker.
- **Should a kickoff be final even if the server's clock is then set back past it?** Here it's final once an organizer has locked the game or entered a result. Until then the game would reopen, though its picks have been seen. The server could save each lock by itself, but then a clock that ran ahead would lock games for good.
- **Should renaming a team clear its picks?** Here they follow the new name, since the app can't tell a correction from a different team. So editing "Jets at Bills" to "Buffalo at New York" gives the Jets' backers Buffalo. Clearing them would stop that, but a mended typo would then cost people their picks.
- **Can a game that has locked be played later in the week?** Here it can't be entered again, even after "No winner", so one that's postponed after its kickoff keeps its old picks. A team may be in two different games of a week.
- **May two players have the same name?** Here they may, and the tables don't tell them apart. Names could be made unique.
- **Does a disabled player still count?** Here their sheets stay in the tables, and can win a week.
- **May anyone join?** Here anyone who can reach the site and confirm an email address may. To go by invitation only, change share/joining.stet.

## Rules that must always hold
Who may do what:
- A visitor sees nothing of the pool. They can only join, sign in or reset a password.
- A player sees the games, the tables and their own sheet, and changes only their own sheet.
- An organizer is a player who also enters weeks, games and winners, and invites or disables players.
- An admin is an organizer who also gives out roles.

The pool:
1. Nobody uses a number twice in a week. A sheet's numbers run from one up to the number of games.
2. Once a game has kicked off, nobody's pick for it changes, and nor does that pick's number.
3. A swap that involves a game that has kicked off is refused whole, even from a screen that was opened earlier. The server's clock decides, and the moment of kickoff is already too late.
4. Nobody else sees a pick or its number before its kickoff, not even an organizer or an admin. They can work out which numbers are left, and so the number on a week's last game.
5. A correct pick earns its number, and any other earns nothing.
6. The most that a player could still reach is what they'd have if every undecided pick came in, counting the games that they can still pick.
7. A game that has kicked off is never reopened, edited or removed. Only its result can be corrected. For a clock that's set back, see the open question.
8. No game has a result before its kickoff.
9. A team is never moved between home and away, in one edit or in several, since its picks would go to its opponent.

## Other rules that people will notice
- Each pick and swap is saved as it's made. There's nothing to hand in, and an unfinished sheet counts for the picks that it has.
- A swap is also refused if the numbers aren't where the player saw them, as after a change on another device.
- A sheet is begun by its player's first pick or swap. Until then its numbers follow the kickoffs, from the earliest up.
- On a sheet that's begun, each game that's added takes the new highest number, so no other number moves. Rescheduling a game or locking it early moves none either.
- When a game is removed, the numbers above it move down by one. That would change locked numbers, so no game can be removed once any game of its week has kicked off. The organizer gives it the result "No winner" instead.
- A kickoff can't be set in the past. For a game that has started early, the organizer has "Lock now".
- Correcting a team's name keeps the picks for that team. A game remembers every name that each side has had, and refuses it for the other side.
- "Jets", "NYJ", "New York Jets" and "NY Jets" are one team, and likewise for each NFL club. Any other name, even a city alone, is a team of its own. Case and outer spaces don't count.
- The same two teams can't be entered twice in a week, and only a week with no games can be deleted.
- A player is in a week's table from their first pick or swap, so others can tell that they've begun.
- A week's table shortens each team's name, unless another team of that week would look the same.
- Players who are level share a rank. One is shown as "Out" once they can't reach what the leader has already earned. Nobody wins a week in which nobody scored.
- The app opens on the week of the next game, but stays on a week for 12 hours after each of its kickoffs. Times are in each reader's own zone.
- Each week belongs to a season, whose table adds up its weeks' points. A week counts as won once all of its games have results.
