# Notes

## Open questions
- **How recent is "recent"?** SPEC.md doesn't say. An entry may be up to three narrated lines late, at any pace.
- **Is an impossible entry refused?** It's flagged and kept, since the real mistake may be an earlier one, such as a missed substitution.
- **Does a correction earn credit?** It does, but the review counts it apart from what was typed live.

## Rules that must always hold
1. My totals are what my log adds up to right now, whatever I've corrected.
2. A warning comes only from what I've entered, and never gives away what really happened. A basket by someone I have on the bench is always pointed out.
3. A late entry earns credit if it matches a recent play that no other entry has claimed. No play is credited twice.
4. Every difference in the player totals leads back to the plays responsible, and they account for all of it.
5. Nothing that I've logged changes, unless I correct it during a break.
6. The invented game is a possible one. If I type what I'm told, I get no warnings and no differences.
