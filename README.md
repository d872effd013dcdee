# Courtside Scorer's Practice
This is a drill for anyone who is learning to keep a basketball team's statistics. It narrates an invented game in your terminal, and you type a short code for each play before the game moves on. It points out entries that are impossible, and you can correct your log after each quarter. At the end, a review compares your totals with the true ones, and shows you the play behind each difference.

Start with [your first drill](#your-first-drill). After the rules come the [limits](#limits), [what's proved](#whats-proved) and [what's only tested](#whats-only-tested).

## Your first drill
You need a terminal of at least 80 columns by 22 rows. Build the program, and start a game of one quarter:

    stet build -o courtside
    ./courtside --game 7 --quarters 1

The first screen asks for a pace. Press Up twice to choose Untimed, and then Enter. The Falcons win the tip, which needs no code.

Press Tab to bring each play, type its code, and press Enter. A code gives the team, the shirt number and what happened, so `v34-3` says that visitor 34 missed a three. The third code here is a mistake on purpose, since it calls a three a two.

| The program says | You type |
|-|-|
| A three from Varga (visitor 34) rattles in and out. | `v34-3` |
| The rebound falls to Varga (visitor 34). | `v34r` |
| Nothing but net for Eriksen (visitor 14), a three-pointer. | `v14+2` |
| Silva (home 13) banks in a short jumper for two. | `h13+2` |
| Silva (home 13) is whistled for a foul. | `h13f` |
| Baptiste (home 42) comes on for Silva (home 13). | `h13s42` |

Go on in the same way, with Tab before each code and Enter after it. These are the codes for the rest of the quarter:

    v10-2  h25r   v43f   h12-1  h12-1  h14r   h14-2  v43r   v4-2   v34r
    v43+2  h25-2  h3r    h12-3  v34r   v10+3  h14+2  v10-3  h14r

Press Tab for the buzzer, and Tab again for the break. You could correct the mistake there, but leave it, and press `o` to go on to the review. Its summary says "24 of 25 plays credited, 5 differences in the totals". Press Right to see the differences. This is the first:

    Eriksen (visitor 14), points: you have 2, and it was 3
     -1 Q1 6:43 Nothing but net for Eriksen (visitor 14), a three-pointer.
                You logged v14+2, and it was v14+3.

The other four are Eriksen's twos and threes, made and attempted, and they lead to the same play. The review calls a mistake like this a *slip*. Press Enter to see it among all the plays, and `q` to quit. The program prints a one-line result, and saves nothing.

## Other games
    ./courtside                # a new game of four quarters, in about 12 minutes
    ./courtside --book full    # with assists, blocks, turnovers and steals

At any pace but Untimed, the plays come by themselves, every 10, 6 or 3.5 seconds. You always keep the book for both teams.

The same `--game` and `--quarters` always give the same game. A number keeps its teams at any length, but not always its plays: a game that would end level is invented again, so a short game may not be the start of a longer one.

## Codes
Type `h` for home or `v` for visitor, the shirt number, what happened, and Enter.

| Code | Meaning |
|-|-|
| `h12+2`, `h12+3`, `h12+1` | Home 12 makes a two, a three or a free throw |
| `h12-2`, `h12-3`, `h12-1` | Home 12 misses one |
| `v5r` | Visitor 5 rebounds |
| `v5f` | Visitor 5 fouls |
| `h12s4` | Home 12 goes off, and home 4 comes on |

An entry earns credit if it's up to three lines late, and a bar marks the lines that are still open. In the box score, a dot marks the players that your log has on court.

## Keys
- **During play,** Backspace and Esc edit the code, Tab brings the next play or starts the break, and `p` pauses. To quit, press `q` twice.
- **In a break,** the arrows select a row. A code typed on an entry replaces it, and one typed on a narrated line adds an entry and selects the next line, so you can type several in a row. `x` or Delete deletes an entry and selects its line, `w` finds the next warning, and `o` plays on.
- **In the review,** Left and Right change the page. Enter on a difference goes to its play, Esc comes back, and `n` finds the next slip.

## Warnings
An entry is flagged, and kept, if by the entries before it in your log:
- its player is on the bench, or plays on after five fouls
- its substitute is on court, or has five fouls
- it's a rebound with no miss, or with a basket, a rebound or a turnover since the miss
- it's a free throw, and the entry before it, passing over substitutions, is neither a foul by the other team nor a free throw by the same player
- it's an assist, and that entry isn't a made two or three by a teammate
- it's a block, and that entry isn't a missed two or three by the other team
- it's a steal, and that entry isn't a turnover by the other team

## Adding a play that you missed
Type it on its own line, even if you were running behind. It goes under that line, or just after one of your entries under the next two, wherever your log is left with the fewest warnings. The earliest place wins a tie, and the line that it goes under is its time. A changed entry keeps its time, so one that was too late has to be deleted and added under its play.

## Offensive rebounds
The REB column gives a player's offensive rebounds and then all rebounds, as a newspaper does. So `2-5` is five rebounds, two of them offensive.

There's no code to type. A rebound is offensive if the latest missed two, three or free throw before it in your log is by the rebounder's own team, with no made shot, rebound or turnover since. So a rebound that has credit can still be miscounted, if you left out its miss, got the miss wrong or logged something else between them. The review then leads to that slip. It also leads to a miss that you left out or got wrong if you typed the rebound up to 12 lines late, though the rebound earns no credit. When you're that late, it may lead to an earlier miss with the same code, as [Limits](#limits) explains. If your entries are only in a different order from the plays, it leads to the rebound, and names the shot, rebound or turnover that it follows in your log.

## The full book
The basic book is the default. Choose the full one with `--book full`, or with Left and Right on the first screen. It has four more codes, and a total for each:

| Code | Meaning | Column |
|-|-|-|
| `h12a` | Home 12 assists | AST |
| `h12st` | Home 12 steals the ball | STL |
| `h12b` | Home 12 blocks a shot | BLK |
| `h12t` | Home 12 turns the ball over | TO |

It's the same game, told more fully. A turnover, such as traveling, names its player and needs an entry, and it's stolen unless a substitution comes next. About half of the made twos and threes have an assist, and about one missed two in five is blocked. Each assist, block and steal has a line of its own straight after its play, and that counts toward the three lines.

At 120 columns or more, the box score shows everything. In a narrower window, `/` swaps 2P, 3P and FT for the new four, and back. That works during play, in a break and on the review's summary, even in the middle of a code.

## Which play a slip leads to
The review goes by the order of your log, wrong codes included. Of two like plays, which are those with the same code, your entry has the one that keeps the log in the game's order. If you make one entry for each play, in order and at most three lines late, each wrong code leads to its own play, so long as every wrong code keeps its play's player or action, and matches no play of the last 12 lines. A slip in another part of the game doesn't change that.

## Limits
- A rebound of last quarter's miss, too many free throws in a row, and baskets with six on court aren't flagged.
- Where an added entry goes is decided from your log alone. So with several plays missing close together, a warning may remain, and adding them rightly can leave an offensive rebound wrong, even with no warning. A wrong code may also settle where it draws none.
- Your order can't always tell which play you meant. It can't if you log just one of two like free throws, or if you leave out, repeat or swap the entries right beside a wrong code. Then the review guesses: of two like plays the later has the credit, and a wrong code leads to the recent play that's most like it, the later if there's a tie. A code that's just the same as a play that you missed in the last 12 lines is usually taken for a late entry, and one that's like no recent play leads to the line that was showing.
- If you're more than three lines late, your entry for one play can earn credit for a like play that came since. If you then leave that one out, it's the earlier that seems to be missing.

## What's proved
`stet prove` shows that these hold for every game and every log, in both books. They're about what the program works out, and not about how it reads your keys or draws the screen. No proof rules out a crash or a hang.

**Your totals**
- Each entry is worth just what its column says, and a team's score is the sum of its baskets.
- Offensive rebounds follow the rule above, in your log and in the game. No player has more of them than rebounds.
- Adding, changing or deleting an entry moves every other total by exactly what that entry is worth.

**Your log**
- A correction adds, changes or deletes just one entry. A changed entry keeps its time, and a delete leaves the entry's line selected.
- A code that's typed on a narrated line keeps every entry and leaves a narrated line selected, so codes typed in a row lose nothing.
- Outside a break, the log can only grow at its end, and neither the clock nor moving on touches it.
- Play never passes the end of a quarter without a break.

**Warnings and added entries**
- An entry is flagged in each case that's listed under Warnings, and in no other. The reason given is true of your log.
- Being on the bench comes before any other reason. For a free throw, an assist, a block or a steal, five fouls come next.
- An added entry takes the earliest of the allowed places that leave the fewest warnings, going only by your log, the line and the code.
- It leaves no warning if your log is in order, is at most three lines late, and would be a possible game with that play.

**Credit**
- An entry has credit only for the very same play, from up to three lines earlier. No play is credited twice.
- An entry goes without credit only if earlier entries have every play that it could match.
- An entry passes over a later like play that's unclaimed only if the program's reading of your order favors the earlier one.

**The review**
- It's a review of your final log. Each play is marked on time, late or corrected as its entry was, and the counts agree with the marks.
- It lists every total that's wrong, and no other. The slips under each add up to exactly the gap.
- For every total but offensive rebounds, those are just the slips that moved it.
- Each play and each entry that lacks credit is in exactly one slip.
- A play that lacks credit leads to its own line. An entry leads to the line that it's under or one of the three before, or up to 12 lines back for the very same play. "In your log this follows" leads to a rebound.
- An entry is never called too late if it came within three lines.
- The drift after a play is how far the slips up to that play have put your totals off. The chart's bars leave out no play.

**The game**
- Every invented game has a winner, and no play that would draw a warning. A log of just its plays, in order, has no warning and no wrong total.
- During play, the screen never asks for the true score.
- The two books have the same teams and score, and the basic game needs none of the full book's codes.
- Without its assists, blocks and steals, the full game has the basic game's lines, in the same order and at the same times. Only its turnovers are told differently.

## What's only tested
`stet test --scripts` tries these on examples and on generated games and logs, so a rare case could still be wrong.

- **The keys and the screen.** The tests cover reading your codes, choosing the book and the pace, which row is selected, that play moves on, and all that's worded or drawn. They also check that the program doesn't crash or hang.
- **No hints.** Before the review, nothing shows what really happened but the narration and the score at each buzzer. The tests compare all that's drawn in two games that are narrated alike.
- **Full credit.** You get it if you're never more than three lines behind, and also once you've added your one missing play.
- **Which play you meant.** The tests check that your order is read rightly, that the earlier of two like plays has the credit when your order favors it, and that each wrong code leads to its own play.
- **The blame for an offensive rebound.** The tests check which slip is responsible, and which entry a rebound is said to follow.
- **The narration.** Each sentence says what its play is, which the tests check by working out the code from the words alone. Each quarter ends at a buzzer, which announces the right score.
- **The rest of basketball's rules.** The tests check who has the ball, which fouls bring free throws and how many, the game clock, and that teammates wear different shirts.
- **The same game each time.** A number always gives the same game, and basic games 0 to 99 keep their words and times.
- **The full book's lines.** The tests check how often there's an assist or a block, which turnovers are stolen, that a turnover is the same team's in both books, and that an added line comes straight after its play, at its time.

## What's checked at run time
- A correction is made during a break, any other entry during play, and a change of book before the tip.
- No line is read before it's narrated, and the true score isn't read during play.

## The code
| In src/ | What it's for |
|-|-|
| roster, event, stats, rebounds, code | Players, events, what they add to the box score, which rebounds are offensive, and the codes |
| scorebook, court, placement | The log, the warnings that follow from it, and where an added entry goes |
| game, narration | The invented game, as each book tells it |
| compare/ | Which entries have credit, and the slips. Start at comparison.stet, which gives the steps in order |
| review | The marks, the differences and the drift |
| drill | The clock, the quarters and the breaks. It keeps the true plays private, so no screen can ask for them |
| app, view, screens/, main | The interface |

The tests are beside what they test, but for two subjects that span modules: warnings.tests has the warnings as you see them, and leads.tests has where the review leads. They share helpers.tests, driver.tests, which presses keys with no terminal, listener.tests, which turns a sentence into its code, and scorer.tests, which makes up late logs and logs with slips in them. test/run.py types into the built program.
