# Notes

## Open questions
- Should lateness be cleared of other slips too? If she's four lines late throughout, and logs an extra shot between a miss and its rebound, the wrong offensive rebound still leads to the late rebound, and not to the extra shot. The owner has only ruled on a miss that's left out or mistyped.

## Rules that must always hold
Each holds in both the basic book and the full one.

1. My totals are what my log adds up to right now, whatever I've corrected.
2. A warning, and where an added entry lands, come only from what I've entered, and never give away what really happened. A basket by someone I have on the bench is always pointed out.
3. A late entry earns credit if it matches a recent play that no other entry has claimed. No play is credited twice.
4. Every difference in the player totals leads back to the plays responsible, and they account for all of it.
5. Nothing that I've logged changes, unless I correct it during a break.
6. The invented game is a possible one. If I type what I'm told as I'm told it, I get full credit, no warnings and no differences.
7. If my log has just the plays so far, in order and at most three lines late, but lacks one, then typing that one on its own line leaves me no warning and full credit.
8. The two books tell the same game. For any number and length, the full game without its assists, blocks and steals has the basic game's plays, in the same order and at the same times, with the same score.
9. No player ever has more offensive rebounds than rebounds.
10. If my log has one entry for each play, in order and at most three lines late, each wrong code leads to its own play. That's promised when every wrong code keeps its play's player or action, and matches no play of the last 12 lines.
11. Typing one code after another in a break, starting on a narrated line, never loses an entry.

## Other rules
- She keeps the book for both teams. Each has eight players, and five fouls put a player out.
- A text that isn't a code, or has a number that nobody wears, is refused and cleared.
- Capitals don't matter in a code or a command, nor do spaces in a code, and `=` and `_` stand for `+` and `-`. Pasted text is ignored.
- An impossible entry is flagged and kept. It counts in her totals, and can earn credit. Warnings follow the order of the log, and are worked out again after each correction.
- A free throw, made or missed, is flagged "you have no foul for this free throw" unless the entry before it, passing over substitutions, is a foul by the other team or a free throw by the same player. That entry counts even if it's flagged, so a pair draws one warning. On the bench and fouled out come first.
- A correction earns credit, but the review counts it apart from what was typed live.
- A player is on court or not by the last substitution that names them, even a flagged one.
- An entry's time is the line that's showing when she presses Enter. A play is recent for three more narrated lines, at any pace, and lines with nothing to record count toward the three. A changed entry keeps its time, so one that was too late has to be deleted and added under its play.
- If a play is entered twice, the entry that's first in the log has the credit, even if it was added in a break.
- Of two like plays, an entry has the one that keeps her log, wrong codes included, in the game's order. If both do, or neither, the later has it. That never changes which entries have credit.
- A code typed on a narrated line in a break goes under that line, after any entries there, or just after any one entry that's under either of the next two lines. It takes the place that leaves her whole log with the fewest warnings, and the earliest wins a tie. It's still flagged if it's impossible there. No other entry moves, and it's never placed again.
- After an entry is added, the narrated line after the one that she typed on is selected, wherever the entry went. On the last line, that line stays selected.
- An added entry counts as a correction. If it went under a later line, the notice says so, and that line is its time.
- After a delete, by `x` or Delete, the narrated line that the entry was under is selected. So a second delete changes nothing, and the next code adds an entry.
- The clock stops at each buzzer until she presses Tab, and a break doesn't begin or end while a code is half typed.
- Every quarter has a break after it, even the last. A break shows all the narration so far and the true score, but not which entries are right.
- An entry with no credit is blamed on the same event if she missed that in the last 12 lines, or else on a similar play that she missed in the last three. Failing that, it's blamed on the play that it repeats, or the line that was showing.
- If there are several such plays, one that keeps her log in order comes first, then the closer likeness, and then the later play. A wrong code that's in order for a play keeps it from a right code that's too late, but only if that one is in order for another play.
- Substitutions earn credit, but aren't a total. Their slips, and those that cancel out, appear only under "Every play".
- A game never ends level, and there's no overtime. Nothing is saved, and quitting from the review prints a one-line result.
- Where a bar of the drift chart covers several plays, it shows the worst of them.
- The game waits while it's paused or suspended, or the window is too small. A half-typed code is kept.

### Offensive rebounds
- A rebound's miss is the latest missed two, three or free throw before it in the log, unless a made shot, a rebound or a turnover has come since. The rebound is offensive if that miss is by its own team, whatever the warnings, and even across a buzzer. The true figure comes from the plays in the same way.
- A wrong offensive rebound is blamed on the rebound's own slip, if it has no credit. But if she typed it rightly, 4 to 12 lines late, and left out or mistyped its miss, it's blamed on the miss. If it has credit, it's blamed on the last shot, rebound or turnover that she logged between the miss and it, if that has none, or else on the miss that she left out or got wrong.
- If those have credit too, only their order is wrong. That's a slip of its own, on the rebound's line, and it costs no credit. It says "In your log this follows h12-1, so it didn't count as offensive.", or "so it counted as offensive." The code is her last shot, rebound or turnover before that rebound, or "no shot" if there's none.
- A row of the box score that's too long closes up to one space between figures, and then loses the end of the name. Only if it's too long with no name at all, which takes hundreds of entries for one player, is its end cut off.

### In the full book
- An assist, a block or a steal goes by the entry before it, passing over substitutions, even if that's flagged. The warnings are "you have no teammate's basket for this assist", "you have no opponent's miss for this block" and "you have no opponent's turnover for this steal". On the bench and fouled out come first.
- An assist is told before the basket's foul, and a block before the rebound. Only twos are blocked in the game, though she may log a block of a three.
- A turnover is stolen unless the very next line is a substitution, so one just before a buzzer is stolen. One that isn't stolen keeps the basic game's whistle, such as traveling. A stolen one is never told as a whistle, or as out of bounds.
- Left and Right each change to the other book, whatever `--book` said. It can't be changed after the tip.
- The review and the one-line result say "Game 7, full book".
- `/` is never typed into a code. It does nothing at 120 columns or more, in a pause, or on a page with no box score. Her choice of columns is kept while the window is wide.
