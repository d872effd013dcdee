# Notes

## Rules that must always hold
Each holds in both the basic book and the full one.

1. My totals are what my log adds up to right now, whatever I've corrected.
2. A warning, and where an added entry lands, come only from what I've entered, and never give away what really happened. A basket by someone I have on the bench is always pointed out.
3. A late entry earns credit if it matches a recent play that no other entry has claimed. No play is credited twice.
4. Every difference in the player totals leads back to the plays responsible, within the limits that README.md gives, and they account for all of it.
5. Nothing that I've logged changes, unless I correct it during a break. Typing one code after another there, starting on a narrated line, never loses an entry.
6. The invented game is a possible one. If I type what I'm told as I'm told it, I get full credit, no warnings and no differences.
7. If my log has just the plays so far, in order and at most three lines late, but lacks one, then typing that one on its own line leaves me no warning and full credit.
8. The two books tell the same game. For any number and length, the full game without its assists, blocks and steals has the basic game's plays, in the same order and at the same times, with the same score.
9. No player ever has more offensive rebounds than rebounds.
10. If my log has one entry for each play, in order and at most three lines late, each wrong code leads to its own play. That's promised when every wrong code keeps its play's player or action, and matches no play of the last 12 lines.

## Other rules
These are the ones that neither SPEC.md nor README.md gives.

### The game
- Each team has eight players, and there's no overtime.
- In the full book, an assist is told before the basket's foul, and a block before the rebound. Only twos are blocked.
- A turnover that isn't stolen keeps the basic game's whistle, such as traveling. A stolen one is never told as a whistle, or as out of bounds.
- The clock stops at each buzzer until she presses Tab. The game also waits while it's paused or suspended, or the window is too small.

### Typing
- A text that isn't a code, or has a number that nobody wears, is refused and cleared.
- Capitals don't matter in a code or a command, nor do spaces in a code, and `=` and `_` stand for `+` and `-`. Pasted text is ignored.
- A half-typed code is kept while the game waits or moves on, and a break doesn't begin or end until it's entered or cleared.

### Warnings
- A flagged entry counts like any other: in her totals, for credit, and as what the next entries follow. So a pair of free throws with no foul draws one warning, and a player is on court or not by the last substitution that names them, even a flagged one.
- Warnings are worked out again after each correction.
- An entry that lacks its play is told "you have no missed shot to rebound", "you have no foul for this free throw", "you have no teammate's basket for this assist", "you have no opponent's miss for this block" or "you have no opponent's turnover for this steal".

### Breaks
- A break shows all the narration so far, so she can correct any earlier quarter.
- An added entry that stays under its own line goes after any entries there. If it goes under a later line, the notice says so. It's still flagged if it's impossible there, and it's never placed again.
- After an entry is added, the line that's selected is the one after the line that she typed on, wherever the entry went. On the last line, that line stays selected.

### Credit
- An entry's time is the line that's showing when she presses Enter. The three lines that she's allowed are the same at any pace, and lines with nothing to record count toward them.
- An added or changed entry earns credit, but the review counts it as corrected, apart from what was typed live.
- If a play is entered twice, the entry that's first in the log has the credit, even if it was added in a break.
- Choosing between two like plays never changes which entries have credit.

### The review
- An entry with no credit is blamed on the same event if she missed that in the last 12 lines, or else on a similar play that she missed in the last three. Failing that, it's blamed on the play of the last 12 lines that it repeats, or the line that was showing.
- If there are several such plays, one that keeps her log in order comes first, then the closer likeness, and then the later play. A wrong code that's in order for a play keeps it from a right code that's too late, but only if that one is in order for another play.
- A wrong offensive rebound that has no credit is blamed on the rebound's own slip, but for README.md's exception of a miss that she left out or got wrong. So a rebound that's too late keeps the blame when an extra shot parts it from its miss.
- One that has credit is blamed first on the last shot, rebound or turnover that she logged between the miss and it, if that has no credit, and only then on the miss.
- If only the order of her entries is wrong, that's a slip of its own, and it costs no credit. It says "In your log this follows h12-1, so it didn't count as offensive.", or "so it counted as offensive.", with "no shot" for the code if it follows none.
- Substitutions earn credit, but aren't a total. Their slips, and those that cancel out, appear only under "Every play".
- Where a bar of the drift chart covers several plays, it shows the worst of them.
- In the full book, the review and the one-line result say "Game 7, full book".

### The book and the box score
- Left and Right each change to the other book, whatever `--book` said. It can't be changed after the tip.
- A rebound can be offensive even if a buzzer came between it and its miss.
- A row of the box score that's too long closes up to one space between figures, and then loses the end of the name. Only if it's too long with no name at all, which takes hundreds of entries for one player, is its end cut off.
- In the full book, `/` is never typed into a code. It does nothing at 120 columns or more, in a pause, or on a page with no box score. Her choice of columns is kept while the window is wide.
