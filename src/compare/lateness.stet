// How late an entry may be.

// How many more lines may have been narrated by the time that a play is entered.
pub const grace = 3

// How far back to look for the play behind an entry that came too late.
pub const memory = 12
