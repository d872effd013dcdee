# Courtside Scorer's Practice
A drill for basketball statisticians. It narrates an invented game, and you type a short code for each play before the game moves on. It points out impossible entries, and you can correct your log after each quarter. At the end, each difference between your totals and the true ones leads back to the play responsible.

    stet build -o courtside
    ./courtside                          # a new game of four quarters, in about 12 minutes
    ./courtside --game 7 --quarters 1    # a game of one quarter, the same every time
    ./courtside --book full              # with assists, blocks, turnovers and steals

The same `--game` and `--quarters` always give the same game. A number keeps its teams at any length, but not always its plays: a game that would end level is invented again, so a short game may not be the start of a longer one.

It needs a terminal of at least 80 by 22. You choose a pace on the first screen, from untimed to 3.5 seconds a play. You keep the book for both teams. Nothing is saved, and quitting from the review prints a one-line result.

## Codes
Type `h` for home or `v` for visitor, the shirt number, what happened, and Enter.

| Code | Meaning |
|-|-|
| `h12+2`, `h12+3`, `h12+1` | Home 12 makes a two, a three or a free throw |
| `h12-2`, `h12-3`, `h12-1` | Home 12 misses one |
| `v5r` | Visitor 5 rebounds |
| `v5f` | Visitor 5 fouls |
| `h12s4` | Home 12 goes off, and home 4 comes on |

An entry earns credit if it's up to three lines late, and a bar marks the lines that are still open. In the box score, a dot marks the players that your log has on court.

## Offensive rebounds
The REB column gives a player's offensive rebounds and then all rebounds, as a newspaper does. So `2-5` is five rebounds, two of them offensive.

There's no code to type. A rebound is offensive if the latest missed two, three or free throw before it in your log is by the rebounder's own team, with no made shot, rebound or turnover since. So a rebound that has credit can still be miscounted, if you left out its miss, got the miss wrong or logged something else between them. The review then leads to that slip. It also leads to a miss that you left out or got wrong if you typed the rebound up to 12 lines late, though the rebound earns no credit. If your entries are only in a different order from the plays, it leads to the rebound, and names the shot, rebound or turnover that it follows in your log.

## The full book
The basic book is the default. Choose the full one with `--book full`, or with Left and Right on the first screen. It has four more codes, and a total for each:

| Code | Meaning | Column |
|-|-|-|
| `h12a` | Home 12 assists | AST |
| `h12st` | Home 12 steals the ball | STL |
| `h12b` | Home 12 blocks a shot | BLK |
| `h12t` | Home 12 turns the ball over | TO |

It's the same game, told more fully. A turnover, such as traveling, names its player and needs an entry, and it's stolen unless a substitution comes next. About half of the made twos and threes have an assist, and about one missed two in five is blocked. Each assist, block and steal has a line of its own straight after its play, and that counts toward the three lines.

At 120 columns or more, the box score shows everything. In a narrower window, `/` swaps 2P, 3P and FT for the new four, and back. That works during play, in a break and on the review's summary, even in the middle of a code.

## Warnings
An entry is flagged, and kept, if by the entries before it in your log:
- its player is on the bench, or plays on after five fouls
- its substitute is on court, or has five fouls
- it's a rebound with no miss, or with a basket, a rebound or a turnover since the miss
- it's a free throw, and the entry before it, passing over substitutions, is neither a foul by the other team nor a free throw by the same player
- it's an assist, and that entry isn't a made two or three by a teammate
- it's a block, and that entry isn't a missed two or three by the other team
- it's a steal, and that entry isn't a turnover by the other team

A rebound of last quarter's miss, too many free throws in a row, and baskets with six on court aren't flagged.

## Keys
- **During play,** Backspace and Esc edit the code, Tab brings the next play or starts the break, and `p` pauses. To quit, press `q` twice.
- **In a break,** the arrows select a row. A code typed on an entry replaces it, and one typed on a narrated line adds an entry and selects the next line, so you can type several in a row. `x` or Delete deletes an entry and selects its line, `w` finds the next warning, and `o` plays on.
- **In the review,** Left and Right change the page. Enter on a difference goes to its play, Esc comes back, and `n` finds the next slip.

## Adding a play that you missed
Type it on its own line, even if you were running behind. It goes under that line, or just after one of your entries under the next two, wherever your log is left with the fewest warnings. The earliest place wins a tie, and the line that it goes under is its time. A changed entry keeps its time, so one that was too late has to be deleted and added under its play.

That's decided from your log alone. So with several plays missing close together a warning may remain, and a wrong code may settle where it draws none.

## Which play a slip leads to
The review goes by the order of your log, wrong codes included. Of two like plays, your entry has the one that keeps the log in the game's order. If you make one entry for each play, in order and at most three lines late, each wrong code leads to its own play, so long as every wrong code keeps its play's player or action, and matches no play of the last 12 lines. A slip in another part of the game doesn't change that.

Your order can't always tell which play you meant. It can't if you log just one of two like free throws, or if you leave out, repeat or swap the entries right beside a wrong code. Then the review guesses: of two like plays the later has the credit, and a wrong code leads to the recent play that's most like it, the later if there's a tie. A code that's just the same as a play that you missed in the last 12 lines is usually taken for a late entry, and one that's like no recent play leads to the line that was showing.

If you're more than three lines late, your entry for one play can earn credit for a like play that came since. If you then leave that one out, it's the earlier that seems to be missing.

## What's proved
Each point holds in both books, and ends with where its proof stops. No proof rules out a crash or a hang. That's only tested.

- **Your totals.** Each event is worth just what its column says, and a team's score is its baskets. Offensive rebounds are just those that the rule above gives, in your log as it stands and in the game, and no player has more of them than rebounds. Adding, changing or deleting an entry moves each other total by exactly what that entry is worth. Reading your code and drawing the box score are only tested.
- **Your log.** A correction adds, changes or deletes just one entry, even a substitution, and a changed entry keeps its time. A code typed on a narrated line keeps every entry and leaves a narrated line selected, so codes typed in a row lose nothing. A delete leaves the entry's line selected. Outside a break, the log can only grow at its end, and neither the clock nor moving on touches it. Play never passes a buzzer without a break. Which line is the buzzer, that play moves on at all, and which entry your keys pick are only tested.
- **Warnings.** An entry is flagged in each case that's listed under Warnings, and in no other. The reason given is true of your log. If there are several reasons, being on the bench comes first. For a free throw, an assist, a block or a steal, having five fouls comes next. Wording and drawing a warning are only tested.
- **Where an added entry goes.** It takes the earliest of the allowed places that leave the fewest warnings, going only by your log, the line and the code. If your log is in order, at most three lines late, and would be a possible game with that play, no warning is left. The place isn't proved to be where the play really came: if several plays are missing close together, adding them rightly can leave an offensive rebound wrong, even with no warning. That adding your one missing play gives full credit, that it's the next line that's selected, and what the notice says are only tested.
- **No hints.** During play and in a break, the screen never asks the drill for a play's true event, and during play it never asks for the true score. You do get the score at each buzzer. That nothing else gives a hint is only tested, by comparing all that's drawn in two games that are narrated alike.
- **Credit.** An entry is credited only with the very same event, from up to three lines earlier. No play is credited twice. An entry goes without credit only if earlier entries in the log have every play that it could match. If it could match two plays, it takes the earlier and leaves the later unclaimed only where your order was found to allow the one and not the other. Working out what your order allows is only tested. So is that the earlier is then taken, and that you get full credit if you're never more than three lines behind.
- **Marks and counts.** The review is of your final log. A play is marked on time, late or corrected as the entry that has its credit was. The counts are those of the credits, out of all the plays that had something to record. Printing them is only tested.
- **Differences.** The review lists every total that's wrong and no other. Under each are the slips, or mistakes, that it's blamed on, and they add up to exactly the gap. Each play and each entry that has no credit is in exactly one slip. For every total but offensive rebounds, the slips listed are just those that moved it. For offensive rebounds they're proved to add up, but not to be the ones responsible. That choice, and naming the entry that a rebound follows, are only tested.
- **Where a slip leads.** A play with no credit leads to its own line, and "In your log this follows" leads to a rebound. A wrong entry leads to the line that it's under or one of the three before, or up to 12 lines back for the very same event. That it's the play that you meant, as promised above, is only tested.
- **Drift.** The drift after a play is how far your totals are put off by the slips that lead to that play or an earlier one. The chart's bars leave out no play. Where the drift rises depends on where the slips lead, so that's in part only tested.
- **The game.** Every invented game has a winner, and no event that would draw a warning. A log of just its events, in order, has no warning and no wrong total. That each sentence says what its event is, is only tested, by working out the code from the words alone.
- **The two books.** For any number and length, they have the same teams and score, and the full game without its assists, blocks and steals has the basic game's lines, in the same order and at the same times. Only a turnover's words and event differ, and the basic game has no play that needs a new code. How often there's an assist or a block, which turnovers are stolen, that a turnover is the same team's in both, and that an added line comes straight after its play, at its time, are only tested.

## What else is only tested
- The game's other rules: who has the ball, which fouls bring free throws and how many, the game clock and the score that each buzzer announces. Also that a number always gives the same game, that the basic games are as they were before the full book, and that teammates wear different shirts.
- Choosing the book, the paces, the keys and all that's drawn, including the swapped columns, the names that are cut short to fit the figures, the bar of open lines, the highlighted figures and the drawing of the drift chart.

## What's checked at run time
- A correction is made during a break, any other entry during play, and a change of book before the tip.
- No line is read before it's narrated, the true score isn't read during play, and no true event is read before the review.

## The code
| In src/ | What it's for |
|-|-|
| roster, event, stats, rebounds, code | Players, events, what they add to the box score, which rebounds are offensive, and the codes |
| scorebook, court, placement | The log, the warnings that follow from it, and where an added entry goes |
| game, narration | The invented game, as each book tells it |
| order, credit, slips, review | Comparing the log with the game |
| links, miscounts, blame | The play behind each right code, however late, the offensive rebounds that the log has wrong, and the slip behind each |
| drill | The clock, the quarters and the breaks |
| app, view, screens/, main | The interface |

The tests are beside what they test. They share helpers.tests, driver.tests, which presses keys with no terminal, listener.tests, which turns a sentence into its code, and scorer.tests, which makes up logs with slips in them.
