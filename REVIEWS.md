# Reviews
The bugs in both reviews below have since been fixed, and the owner has settled their questions. NOTES.md has the rules as they now stand.

## 2027-01-07, at 4d83d52
One bug, in which play a difference leads to. I saw no panic, no lost entry and no total that disagreed with her log.

The cases below were all seen in the built program, untimed, with `--quarters 1`. Line 1 is the tip. She types each play rightly unless the case says otherwise, and if she's behind, she types what's left at the buzzer.

### Bug: a wrong offensive rebound is blamed on being late, and not on the miss that caused it
**Input.** In `--game 7`, she types every play in order, four lines late, and leaves out line 19, Haddad's miss (`h25-2`). She opens Differences.

**Right answer.** "Zhou (home 3), offensive rebounds: you have 0, and it was 1" leads to Haddad's miss, with "You didn't log h25-2". SPEC.md and rule 4 of NOTES.md say that a difference leads to the play responsible, and being late moves no total. Four lines late with nothing left out, she has 0 differences. Three lines late without line 19, she has this same difference, and it leads to the miss.

**What it did.** The only cause listed is Zhou's rebound on line 20, which she typed rightly: "You logged h3r 4 lines later, too late for credit."

A mistyped miss does the same. Four lines late, with `h3-2` for line 16, Varga's missing offensive rebound leads only to "You logged v34r 4 lines later, too late for credit."

NOTES.md describes what the program does here ("blamed on the rebound's own slip, if it has no credit"), so that line conflicts with rule 4.

### For the owner to decide
Each of these follows a stated rule or limit, but could mislead her.

1. **Should two right corrections be able to leave a wrong total?** The rule for where an added entry goes is older than offensive rebounds, which depend on the log's order.
   - In `--game 6`, two lines late, she leaves out lines 4 and 7. In the break she types `h12+1` on line 4 and `v50r` on line 7. The rebound lands ahead of its miss, with **no warning**. She has 34 of 34 plays credited, but Okafor is an offensive rebound short, and she's told "Your log is out of order", though the program chose the order.
   - She needn't be late. In `--game 19 --book full`, on time, she leaves out lines 6 and 8, and adds `h22-3` on line 6 and then `h4-2` on line 8. The first lands after its own rebound. One warning stays, and Farah is an offensive rebound short, with the same words.
   - Of 94,192 pairs of plays within three lines of each other, left out and then added in order, 1,925 ended with a wrong total. Of 34,292 single plays, none did.
2. **Should the order of her log help to choose between two like plays?** Today the later play has the credit. In `--game 29`, two lines late, she logs Chen's defensive rebound of line 3, and leaves out his offensive one of line 5. Line 5 is marked on time, and the missing offensive rebound leads to the defensive one, with "You didn't log v2r".
3. **Should the review say "out of order" so surely?** In `--game 36`, on time, she leaves out the miss on line 3 (`h14-2`), and types `h14-2` for the basket on line 5 (`h14+2`). That typo has credit as a late entry for line 3, so Reyes's missing offensive rebound is put down to "Your log is out of order", and not to the miss that she left out. Her log would be the same either way.

### What I tried
- About 365,000 logs, through a caller that isn't committed, over games 0 to 149 in both books. They had plays left out, mistyped, doubled and added in a break, alone and together, from on time to six lines late. Every list of differences, with both its figures, matched a separate count. A single slip made on time always led to its own line.
- Inventing 3,001 full games of four quarters, including the largest number. Every sentence fits 80 columns.
- The built program at 80 by 22 and at 120 columns: a first-quarter entry changed in the last break, a click, deleting twice, a player who replaces himself, 30 fouls, capitals, accents and emoji, a paste, a code of 300 letters, keys during a pause and in too small a window, typing without a stop at the quick pace, bad options and no terminal.
- A log of 1,000 entries, which took under two seconds from the first key to the review.

## 2027-01-07, at 42860f4
Two more bugs in which play a difference leads to. Unlike the one above, they affect every total, and she's never more than three lines late. The totals themselves were right for her log. The code hasn't changed since the review above, so its bug and its questions still stand.

The cases are set up as above, in the basic book, and were all seen in the built program. README.md calls the choice of play a best guess. These count as bugs since her log is in order, with one entry for each play, so the right play isn't in doubt, and SPEC.md and rule 4 of NOTES.md say that a difference leads to it.

### Bug 1: two wrong entries in a row are swapped, or one leads to an unrelated play
**Input A.** In `--game 6`, one line late, she takes Gallo's two free throws for twos. She types `h12-2` for the miss on line 3, and `h12+2` for the make on line 4.

**Right answer.** Gallo's extra point and extra two made lead to line 4, with "You logged h12+2, and it was h12+1". They do if she's on time.

**What it did.** It swapped her entries. The extra two made leads only to line 3, "The first free throw by Gallo (home 12) bounces out", with "You logged h12+2, and it was h12-1". Line 4 has "You logged h12-2, and it was h12+1". So she's told that she took a miss for a make and a make for a miss, and she did neither.

**Input B.** In `--game 7`, three lines late, she gives both of Walsh's missed free throws (lines 11 and 12) to Zhou, as `h3-1`.

**Right answer.** Zhou's two extra attempts lead to lines 11 and 12, each with "You logged h3-1, and it was h12-1". They do if she's two lines late. NOTES.md blames the line that was showing only if she missed no similar play in the last three, and each entry here has one.

**What it did.** One of Zhou's attempts leads to line 15, "The rebound falls to Patel (visitor 43)", which she typed rightly, with "You logged h3-1 here, and no recent play matches it". Line 11 has "You didn't log h12-1".

**How often.** Of the 515 pairs of free throws in games 0 to 299, typed as twos one line late, 224 were swapped. Given to a teammate three lines late, 262 led to an unrelated play.

### Bug 2: one wrong entry, soon after a like play, leads to two plays that aren't responsible
**Input.** In `--game 28`, two lines late, Xiong scores on lines 2 and 4. She types the first rightly, and `v30+2` for the second. That's her only mistake.

**Right answer.** All six differences lead to line 4, with "You logged v30+2, and it was v11+2". They do if she's one line late.

**What it did.** None leads to line 4. Xiong's three lead to line 2, with "You didn't log v11+2", though she did. Haddad's three lead to line 6, "The Otters throw the ball out of bounds", which has nothing to record.

Game 7 does the same, three lines late, with `h3-1` for line 12 alone. Of 6,905 single wrong entries, 75 led to an unrelated play at two lines late, and 329 at three. None did on time or one line late.

This follows NOTES.md's lines on two like plays and on blame, so together they conflict with rule 4. Question 2 above is the milder case, where a difference at least leads to a like play.

### For the owner to decide
1. **Should a second code in a break replace the one that she has just added?** In `--game 7` she leaves out lines 25 and 26. In the break she selects line 25, and types `v10-3` and then `h14r`, as she would during play. The added entry is selected, so the second code replaces the first. The prompt does say "replace", but the notice, "Changed to h14r", doesn't say what was lost, and there's no undo.
2. **Should Backspace work on a terminal that sends it as Ctrl-H?** It's ignored there, even after `stty erase ^H`. So `v34-2`, Backspace, `3` is refused as `v34-23`. Esc still clears the code.

### What I tried
The review above kept mostly to one untimed quarter, so I looked at whole games, the clock and the terminal, and at where a slip leads when she's behind.

- 36,000 logs of four quarters, through a caller that isn't committed, over games 200 to 319 in both books. Her lateness varied from play to play, up to three lines, and half the time could run across a buzzer. Every faithful log was clean, and so was every log whose one missing play was added in that break or a later one (rule 7).
- About 55,000 logs of one quarter, with one wrong entry or two in a row, from on time to three lines late, comparing each cause with the play that was mistyped. That found both bugs.
- The built program at 80 by 22, through four quarters of the full book: paging through the differences, Enter and Esc, a click on a page's title, and a rebound typed after the break that followed it.
- The quick pace against a clock: four lines took 14.0 seconds, with the mouse wheel turning or not. Eight seconds under Ctrl-Z lost no play and kept a half-typed code, and so did resizing in a break.
- `TERM` as dumb, vt100 and linux, `NO_COLOR`, the C locale, control keys, redirected input and output, and closing the terminal during play.
