# Notes

## Open questions
- **May players talk freely?** The spec has them give "brief comparisons". Here each player gives
  one comparison per loaf, which the server words truthfully, and there is also table talk. So a
  player can choose to tell the others their memory. The server never does it for them.
- **May the others learn which quality I remember?** A comparison such as "crustier than loaf 1"
  names it, even when the server sends it for a player who is away. So rule 6 is taken to cover how
  much of it I remember, and my tastes, beyond what my comparisons say.
- **Must a game outlive the server?** The spec doesn't ask for that, so games are kept in memory.
- **Will strangers be able to reach the server?** It's built for people who trust each other, and
  nobody's pace is limited. If they will, these need a decision:
  - One client can start and leave 1,000 games in about two seconds, which throws away every game
    that a family has left for a moment. A limit for each address would slow that, but would also
    bind households that share one.
  - A player who floods `say` gets a slower reader disconnected, and so takes their turns with no
    wait. Limiting the pace of talk would stop it.
  - Whoever guesses a kitchen's name can sit down, start the game and never be sent out. They can
    also pass for Ann by spelling her with a Cyrillic A. An invitation code would keep them out.
- **Should a family be able to call off a game?** One that's started too early shuts out whoever is
  missing, even if they only lost their connection a moment before. The family has to play it out,
  or move to a kitchen with another name.

## Rules that must always hold
1. The same recipe always bakes the same loaf, and every change affects several qualities.
2. Any loaf that satisfies every memory wins, even if it isn't her recipe, and no other loaf does.
3. What I can read on the card is true.
4. We can always win: a winning recipe lies within the allowed amounts, and within our Sundays.
5. A turn changes exactly one ingredient or timing, and nobody bakes out of turn.
6. Nobody else is shown my memory, and nobody is shown her recipe, until the game is over.
7. A comparison never lies.
8. Nobody else can act from my seat, and nobody else is ever shown its key.
9. The card, the diary and the last page show our own game's amounts and names.

## Other rules that a player would notice
- Five of the card's seven amounts are smudged, and one of those may keep a note of "more than" or
  "less than" the usual amount. Each item has five allowed amounts. Legible ones may be changed too.
- Loaf 1 is the widower's best guess at the card, takes no turn, and gets no comparisons. No puzzle
  can be won in fewer than three changes.
- A memory is satisfied by a loaf within 3 points of hers, where one step of an item is worth 3 to 7.
  A miss of over 10 tastes "far" off. Players never see the points.
- The next loaf waits for everyone's comparison. Its own words may be 40 characters long.
- The first to join plays the widower, and turns go in the order of joining. Nobody can join during
  a game, but until it starts, anyone who knows the kitchen's name can.
- The memory of a player who leaves still counts. Their turns pass to the next player, at no cost in
  loaves, and the server compares each loaf with the one before for them. It does the same once for a
  player who is skipped.
- The two minutes before a `skip` start again at each move, including another player's comparison.
  A skip covers everyone whom the game is waiting for, even the player who typed it.
- A seat is kept until its game ends, even after `quit`. Between games, a player who leaves has to
  `join` again. Rejoining ends the seat's older connection.
- A game that everyone has left is kept for at least an hour, unless 1,000 others are left after it.
  After that hour, a `join` takes over the kitchen.
- After a game, `diary` shows its last page until the next one starts or the kitchen empties.
- Names have up to 12 letters or digits, and begin with one that can be seen. A kitchen's case
  doesn't matter. A player's name is taken if another differs only in case, in invisible characters
  or in a letter's form, such as full-width.
- A line has up to 512 bytes.
- Lines are wrapped at 79 columns, even inside a word, and what's carried over is indented.
- `start`, `skip` and `quit` are refused if words follow them, since that's probably talk.
- A player is disconnected after two silent hours, or on falling 64 KB behind in reading.
