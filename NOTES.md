# Notes

## Open questions
- **May players talk freely?** The spec has them give "brief comparisons". Here each player gives
  one comparison per loaf, which the server words truthfully, and there is also table talk. So a
  player can choose to tell the others their memory. The server never does it for them.
- **Must a game outlive the server?** The spec doesn't ask for that, so games are kept in memory.

## Rules that must always hold
1. The same recipe always bakes the same loaf, and every change affects several qualities.
2. Any loaf that satisfies every memory wins, even if it isn't her recipe, and no other loaf does.
3. What I can read on the card is true.
4. We can always win: a winning recipe lies within the allowed amounts, and within our Sundays.
5. A turn changes exactly one ingredient or timing, and nobody bakes out of turn.
6. Nobody else is shown my memory, and nobody is shown her recipe, until the game is over.
7. A comparison never lies.
