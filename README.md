# Courtside Scorer's Practice
A drill for basketball statisticians. It narrates an invented game, and you type a short code for each play before the game moves on. It points out impossible entries, and you can correct your log after each quarter. At the end, each difference between your totals and the true ones leads back to the play responsible.

    stet build -o courtside
    ./courtside                          # a new game of four quarters, in about 12 minutes
    ./courtside --game 7 --quarters 1    # a game of one quarter, the same every time

The same `--game` and `--quarters` always give the same game. A number keeps its teams at any length, but not always its plays: a game that would end level is invented again, so a short game may not be the start of a longer one.

It needs a terminal of at least 80 by 22. You choose a pace on the first screen, from untimed to 3.5 seconds a play.

## Codes
Type `h` for home or `v` for visitor, the shirt number, what happened, and Enter.

| Code | Meaning |
|-|-|
| `h12+2`, `h12+3`, `h12+1` | Home 12 makes a two, a three or a free throw |
| `h12-2`, `h12-3`, `h12-1` | Home 12 misses one |
| `v5r` | Visitor 5 rebounds |
| `v5f` | Visitor 5 fouls |
| `h12s4` | Home 12 goes off, and home 4 comes on |

An entry earns credit if it's up to three lines late, and a bar marks the lines that are still open. In the box score, a dot marks the players that your log has on court.

## Keys
- **During play,** Backspace and Esc edit the code, Tab brings the next play or starts the break, and `p` pauses. To quit, press `q` twice.
- **In a break,** the arrows select a row. A code typed on an entry replaces it, and one typed on a narrated line adds an entry there. `x` deletes an entry, `w` finds the next warning, and `o` plays on.
- **In the review,** Left and Right change the page. Enter on a difference goes to its play, Esc comes back, and `n` finds the next slip.

## What's proved
- Adding, changing or deleting an entry moves each of your totals by exactly what that entry is worth. Outside a break, the log can only grow at its end.
- An entry gets the bench warning if, and only if, the entries before it have that player on the bench. The function that warns is given your log and nothing else.
- An entry is credited only with the very same event, from up to three lines earlier. No play is credited twice, and an entry goes without credit only if every play that it could match is claimed.
- The review is of your final log. It lists every total that's wrong and no other, and the slips under each one add up to exactly the gap. A play that it says you missed did happen, and has no credit.

## What's only tested
- What each event is worth in the box score, reading codes, and the other warnings (fouled out, already on court, and no miss to rebound).
- That the invented game keeps the rules, and that you get full credit if you're never more than three lines behind.
- Which play a wrong entry was meant for. That's a best guess, from how alike and how close together they are.
- The clock, the keys and all that's drawn, including the counts of credit and the drift chart.

That a correction happens during a break is checked at run time.

## The code
| In src/ | What it's for |
|-|-|
| roster, event, stats, code | Players, events, what they add to the box score, and their codes |
| scorebook, court | The log, and the warnings that follow from it |
| game, narration | The invented game |
| credit, slips, review | Comparing the log with the game |
| drill | The clock, the quarters and the breaks |
| app, view, screens/, main | The interface |
