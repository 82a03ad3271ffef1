# Notes

## Open questions for the owner
- **Should names that only look alike count as one?** Here only case and outer spaces are ignored. So "Ann B" can be taken again with two spaces inside it, and "Ann" with an invisible character or a Cyrillic "А".

## Rules that must always hold
Who may do what:
- A visitor sees nothing of the pool. They can only join, sign in or reset a password.
- A player sees the games, the tables and their own sheet, and changes only their own sheet.
- An organizer is a player who also enters weeks, games and winners, and invites or disables players.
- An admin is an organizer who also gives out roles.

The pool:
1. Nobody uses a number twice in a week. A sheet's numbers run from one up to the number of games.
2. Once a game has kicked off, nobody's pick for it changes, and nor does that pick's number.
3. A swap that involves a game that has kicked off is refused whole, even from a screen that was opened earlier. The server's clock decides, and the moment of kickoff is already too late.
4. Nobody else sees a pick or its number before its kickoff, not even an admin, or an organizer who edits the game. They can work out which numbers are left, and so the number on a week's last game.
5. A correct pick earns its number, and any other earns nothing.
6. The most that a player could still reach is what they'd have if every undecided pick came in, counting the games that they can still pick.
7. A game that has kicked off is never reopened, edited or removed. Only its result can be corrected. But one that only the clock has locked goes by the clock, so it reopens if that's set back before an organizer has locked it or entered a result.
8. No game has a result before its kickoff.
9. A pick names a team, and counts only while that team is in the game. Nobody is ever shown as picking, or scored for, a team that they didn't choose.
10. Nobody can take a name that someone else has, even someone invited or disabled. Case and outer spaces don't count.

## Other rules that people will notice
- Each pick and swap is saved as it's made. There's nothing to hand in, and an unfinished sheet counts for the picks that it has.
- A swap is also refused if the numbers aren't where the player saw them, as after a change on another device.
- A sheet is begun by its player's first pick or swap. Until then its numbers follow the kickoffs, from the earliest up.
- On a sheet that's begun, each game that's added takes the new highest number, so no other number moves. Rescheduling a game or locking it early moves none either.
- A missed game keeps the number that it had at kickoff, and earns nothing, even one that was added late.
- A tie earns nothing for anybody, and nor does a game that's called off.
- A game that's postponed after its kickoff keeps its picks, and can't be entered again that week.
- When a game is removed, the numbers above it move down by one. That would change locked numbers, so no game can be removed once any game of its week has kicked off. The organizer gives it the result "No winner" instead.
- A kickoff can't be set in the past. For a game that has started early, the organizer has "Lock now".
- An open game's teams can be edited, or switched between home and away. Picks stay with their teams, and no number moves.
- While an edit would drop a team, its form names that team and warns that its backers must pick again, whether or not it has any.
- While its team is out of the game, a pick reads and scores everywhere as no pick. It counts again if the team is put back, unless its player has since picked in that game.
- A pick that an earlier release saved is for the team that it showed at the upgrade.
- "Jets", "NYJ", "New York Jets" and "NY Jets" are one team, and likewise for each NFL club. Any other name, even a city alone, is a team of its own. Case and outer spaces don't count.
- The same two teams can't be entered twice in a week, though a team may be in two different games. Only a week with no games can be deleted.
- A player is in a week's table from their first pick or swap, so others can tell that they've begun.
- A week's table shortens each team's name, unless another team of that week would look the same.
- Players who are level share a rank, and level leaders share the week. One is shown as "Out" once they can't reach what the leader has already earned. Nobody wins a week in which nobody scored.
- The app opens on the week of the next game, but stays on a week for 12 hours after each of its kickoffs. Times are in each reader's own zone.
- Each week belongs to a season, whose table adds up its weeks' points. A week counts as won once all of its games have results.
- Anyone with a confirmed email address may join.
- A joiner is told that a name is taken only once their mailed code is right. They can then choose another, with the same code.
- An admin who's added from the settings gets the first free name of Admin, Admin 2 and so on.
- People who already share a name keep it, and may change its case. One who gives it up can't take it back while the other has it.
- A name is freed when its owner takes another, or their invitation is deleted.
- A disabled player's sheets still count, and can win a week.
