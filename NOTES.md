# Notes

## Rules that must always hold
1. The same recipe always bakes the same loaf, and every change affects several qualities.
2. Any loaf that satisfies every player's and every relative's memory wins, even if it isn't her
   recipe, and no other loaf does.
3. We can always win: a winning recipe lies within the allowed amounts, and within our Sundays.
4. A turn changes exactly one ingredient or timing, and nobody bakes out of turn.
5. What I can read on the card is true, and so is every comparison, every relative's letter and every
   number in the diary. The card, the diary and the last page show our own game's amounts and names.
6. The loaf that's named as best is never beaten by another score in that diary, or by what was said
   of a loaf that every player has compared.
7. Until the game has really ended, even if someone has asked to stop, nobody is shown her recipe, or
   anyone else's memory or tastes. A comparison may name my quality, even one that's sent for me
   while I'm away. Of a relative's memory, the server gives away only their first letter, one answer
   for each Sunday, and that no loaf has won yet. No number in the diary adds to that.
8. Nobody else can act from my seat, and nobody else is ever shown its key. An old key shows only the
   last page of its own ended game, and never opens a seat.
9. A game is never called off while a player who is connected hasn't agreed.
10. A `join` never throws a game away unless that connection has just been warned.

## Other rules that a player would notice
These are the ones that neither SPEC.md nor README.md gives.

### The puzzle
- Five of the card's seven amounts are smudged, and one of those may keep a note of "more than" or
  "less than" the usual amount. Each item has five allowed amounts. Legible ones may be changed too.
- Loaf 1 takes no turn and gets no comparisons, so it has no score until the last page. No puzzle can
  be won in fewer than three changes.
- A memory is satisfied by a loaf within 3 points of hers, where one step of an item is worth 3 to 7.
  A miss of over 10 tastes "far" off. Players never see the points.

### Seats and names
- The first seat is the widower's. Roles and turns go in the order of joining, and relatives are
  listed after the players, in the order of inviting.
- Nobody can join during a game, and the refusal says that its players can call it off. Until then,
  anyone who knows the kitchen's name can. There are no quotas.
- A seat is kept until its game ends, even after `quit`. Between games, a player who leaves has to
  `join` again. Rejoining ends the seat's older connection.
- A name is within the limits if it is so either as typed, or in Unicode's composed form (NFC). A
  kitchen's name is measured for its row once its case is folded, which spells out ligatures.
- A player's or a relative's name is taken if another, of either kind, differs only in case, in
  invisible characters or in the form of a letter or a digit, such as full-width. `ask` and `uninvite`
  find a relative by any such spelling.

### Waiting and skipping
- The memory of a player who is away still counts. Their turns pass to the next player, at no cost in
  loaves, and the server compares each loaf with the one before for them. It does the same once for a
  player who is skipped.
- The two minutes before a `skip` start again at each move, including another player's comparison.
  A skip covers everyone whom the game is waiting for, even the player who typed it.
- Any seated player may `invite`, `uninvite`, `ask` or `stop`, and everyone is told who did. An `ask`
  or a `stop` costs no turn, holds nothing up, and doesn't restart the two minutes.

### Calling a game off
- `stop` is refused outside a game. It names those who have yet to agree. Asking twice counts once.
- Only a `stop` calls a game off. If the last who hadn't agreed leaves, someone has to type it again,
  and being skipped isn't agreeing.
- All requests to stop lapse when the next loaf is baked or the game ends, and a player's own when
  they leave or rejoin. Nothing else touches them.
- A game that's called off is neither won nor lost, and leaves the kitchen as any other game does.

### Relatives
- Invitations last from game to game. They end when the last player leaves between games, or an
  abandoned kitchen is taken over. Someone who types `start` alone is told about `invite`.
- Relatives have no roles or keys, and are never waited for.
- An answer counts for the Sunday on which the latest loaf was baked, whoever asks. It isn't the
  asker's own comparison.
- A refused `ask` uses nothing up. If the relative has answered for this Sunday, it says from which
  loaf, if any, they can be asked again, whatever loaf it named.
- The calls to compare and to bake, and `card`, name the relatives who can be asked, if there are any.

### The diary
- Comparisons and letters are under the loaf that they're about, in the order that they were said,
  and its score comes after them. Scores are in the diary alone.
- A comparison that the server sends counts toward a score, and a player's own words don't. Nothing
  is worked out from what was said of other loaves, even of the same recipe.
- The best loaf is the latest of equals, and none is named unless a score is above 0. Its row begins
  `Best so far:`, or on the last page `Our best:`, and says `at least` when that loaf's row does.
- After a game, `diary` shows its last page until the next one starts or the kitchen empties.

### Coming back
- A game that everyone has left is dropped, even within its hour, if 1,000 others are left after it.
- A warning doesn't restart the hour. It serves only that connection's next `join`, and only for the
  same kitchen. Any `join` uses it up, even one that's refused or mistyped. It also lapses if anyone
  has been in the kitchen since, even if it has been abandoned again.
- A missed last page can be read any number of times, even from a new seat. It counts once toward the
  1,000 pages, however many missed it, and the games that everyone has left don't count.

### Lines and connections
- A line has up to 512 bytes. A comparison's own words may be 40 Unicode code points, however wide.
- `start`, `skip`, `stop` and `quit` are refused if words follow them, since that's probably talk.
- Lines are wrapped at 79 columns, even inside a word, and what's carried over is indented.
- A player is disconnected after two silent hours, or on falling 64 KB behind in reading.
