# Reviews

## 2027-01-07, at 4d83d52
One bug, in which play a difference leads to. I saw no panic, no lost entry and no total that disagreed with her log.

The cases below were all seen in the built program, untimed, with `--quarters 1`. Line 1 is the tip. She types each play rightly unless the case says otherwise, and if she's behind, she types what's left at the buzzer.

### Bug: a wrong offensive rebound is blamed on being late, and not on the miss that caused it
**Input.** In `--game 7`, she types every play in order, four lines late, and leaves out line 19, Haddad's miss (`h25-2`). She opens Differences.

**Right answer.** "Zhou (home 3), offensive rebounds: you have 0, and it was 1" leads to Haddad's miss, with "You didn't log h25-2". SPEC.md and rule 4 of NOTES.md say that a difference leads to the play responsible, and being late moves no total. Four lines late with nothing left out, she has 0 differences. Three lines late without line 19, she has this same difference, and it leads to the miss.

**What it did.** The only cause listed is Zhou's rebound on line 20, which she typed rightly: "You logged h3r 4 lines later, too late for credit."

A mistyped miss does the same. Four lines late, with `h3-2` for line 16, Varga's missing offensive rebound leads only to "You logged v34r 4 lines later, too late for credit."

NOTES.md describes what the program does here ("blamed on the rebound's own slip, if it has no credit"), so that line conflicts with rule 4.

### For the owner to decide
Each of these follows a stated rule or limit, but could mislead her.

1. **Should two right corrections be able to leave a wrong total?** The rule for where an added entry goes is older than offensive rebounds, which depend on the log's order.
   - In `--game 6`, two lines late, she leaves out lines 4 and 7. In the break she types `h12+1` on line 4 and `v50r` on line 7. The rebound lands ahead of its miss, with **no warning**. She has 34 of 34 plays credited, but Okafor is an offensive rebound short, and she's told "Your log is out of order", though the program chose the order.
   - She needn't be late. In `--game 19 --book full`, on time, she leaves out lines 6 and 8, and adds `h22-3` on line 6 and then `h4-2` on line 8. The first lands after its own rebound. One warning stays, and Farah is an offensive rebound short, with the same words.
   - Of 94,192 pairs of plays within three lines of each other, left out and then added in order, 1,925 ended with a wrong total. Of 34,292 single plays, none did.
2. **Should the order of her log help to choose between two like plays?** Today the later play has the credit. In `--game 29`, two lines late, she logs Chen's defensive rebound of line 3, and leaves out his offensive one of line 5. Line 5 is marked on time, and the missing offensive rebound leads to the defensive one, with "You didn't log v2r".
3. **Should the review say "out of order" so surely?** In `--game 36`, on time, she leaves out the miss on line 3 (`h14-2`), and types `h14-2` for the basket on line 5 (`h14+2`). That typo has credit as a late entry for line 3, so Reyes's missing offensive rebound is put down to "Your log is out of order", and not to the miss that she left out. Her log would be the same either way.

### What I tried
- About 365,000 logs, through a caller that isn't committed, over games 0 to 149 in both books. They had plays left out, mistyped, doubled and added in a break, alone and together, from on time to six lines late. Every list of differences, with both its figures, matched a separate count. A single slip made on time always led to its own line.
- Inventing 3,001 full games of four quarters, including the largest number. Every sentence fits 80 columns.
- The built program at 80 by 22 and at 120 columns: a first-quarter entry changed in the last break, a click, deleting twice, a player who replaces himself, 30 fouls, capitals, accents and emoji, a paste, a code of 300 letters, keys during a pause and in too small a window, typing without a stop at the quick pace, bad options and no terminal.
- A log of 1,000 entries, which took under two seconds from the first key to the review.
