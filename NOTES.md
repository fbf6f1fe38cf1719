# Notes

## Open questions
- Should a kitchen be found by any spelling that passes for its name? Only its case is ignored, as
  before. So a family that types علی‌رضا with and without its non-joiner ends up in two kitchens.
- Should the Arabic ١ and the Persian ۱, which look alike, make the same name? They don't, just as a
  Latin and a Cyrillic A don't.

## Rules that must always hold
1. The same recipe always bakes the same loaf, and every change affects several qualities.
2. Any loaf that satisfies every player's and every relative's memory wins, even if it isn't her
   recipe, and no other loaf does.
3. What I can read on the card is true.
4. We can always win: a winning recipe lies within the allowed amounts, and within our Sundays.
5. A turn changes exactly one ingredient or timing, and nobody bakes out of turn.
6. Nobody else is shown my recollection or my tastes, and nobody is shown her recipe, until the game
   is over. A comparison may name my quality, even one that's sent for me while I'm away.
7. A comparison never lies, and nor does a relative's letter.
8. Nobody else can act from my seat, and nobody else is ever shown its key.
9. The card, the diary and the last page show our own game's amounts and names.
10. A game is never called off while a player who is connected hasn't agreed.
11. Until the game has really ended, asking to stop shows nobody her recipe or another player's
    memory.
12. Until the game ends, the server gives away nothing of a relative's memory but their first letter,
    one answer for each Sunday, and that no loaf has won yet.
13. Every number in the diary is true of its loaf, and tells us nothing that a relative hasn't
    written.
14. The loaf that's named as best is never beaten by another score in that diary, or by what was
    said of a loaf that every player has compared.
15. A `join` never throws a game away unless that connection has just been warned.
16. An old key shows only the last page of its own ended game, and never opens a seat.

## Other rules that a player would notice
- Five of the card's seven amounts are smudged, and one of those may keep a note of "more than" or
  "less than" the usual amount. Each item has five allowed amounts. Legible ones may be changed too.
- Loaf 1 is the widower's best guess at the card, takes no turn, and gets no comparisons. No puzzle
  can be won in fewer than three changes.
- A memory is satisfied by a loaf within 3 points of hers, where one step of an item is worth 3 to 7.
  A miss of over 10 tastes "far" off. Players never see the points.
- The next loaf waits for every player's comparison. Its own words may be 40 characters long,
  however wide. Each Unicode code point is one character.
- The first to join plays the widower, and turns go in the order of joining. Nobody can join during
  a game, but until it starts, anyone who knows the kitchen's name can.
- The memory of a player who leaves still counts. Their turns pass to the next player, at no cost in
  loaves, and the server compares each loaf with the one before for them. It does the same once for a
  player who is skipped.
- The two minutes before a `skip` start again at each move, including another player's comparison.
  A skip covers everyone whom the game is waiting for, even the player who typed it.
- Any seated player may type `stop` during a game, and at no other time. Everyone is told who asked,
  and who has yet to agree. Asking twice counts once. It costs no turn, holds nothing up, and
  doesn't restart the two minutes before a `skip`.
- A game is called off when a player types `stop` and everyone who is connected has by then asked.
  Nothing else does it: if the last who hadn't agreed leaves, someone has to type `stop` again, and
  being skipped isn't agreeing.
- All requests to stop lapse when the next loaf is baked or the game ends. A player's own lapses when
  they leave or rejoin.
- A game that's called off is neither won nor lost. It ends with the usual last page, and leaves the
  kitchen as any other game does.
- A `join` that's refused because of a game says that its players can call it off.
- Any seated player may `invite` or `uninvite` a relative while there's no game, and everyone is
  told. A kitchen holds six and a game needs two, counting both kinds. Someone who types `start` alone
  is told about `invite`.
- Invitations last from game to game. They end when the last player leaves between games, or an
  abandoned kitchen is taken over.
- Relatives are listed after the players, in the order of inviting. Each remembers a quality that
  nobody else does. They have no roles, keys or turns, and are never waited for.
- A relative's first letter is their taste of loaf 1. After that they only write when they're asked,
  once for each Sunday, whoever asks. What counts is the Sunday on which the latest loaf was baked,
  and an unused answer isn't carried over.
- Any seated player may `ask`, and everyone is told who did. It costs no turn, holds nothing up, isn't
  the asker's own comparison, and touches neither the wait for a `skip` nor requests to stop.
- A refused `ask` uses nothing up. If the relative has answered for this Sunday, it says from which
  loaf, if any, they can be asked again, whatever loaf it named.
- The calls to compare and to bake, and `card`, name the relatives who can be asked, if there are any.
- The diary has each letter under the loaf that it's about, in the order that things were said. The
  last page has the relatives' memories after the players'.
- A loaf's score is how many memories it satisfies, out of all the players' and relatives'. It comes
  after all that was said of the loaf, in the diary alone, and a player's own words don't count.
- During a game, a loaf is scored once every player has compared it, in person or through the server,
  so loaf 1 never is. The score is exact if every relative has written about that loaf too, or if all
  but one of the family have found it just like hers: it hasn't won, so that one can't have.
  Otherwise it's `at least` those who have found it just like hers, and if nobody has, there's no
  row. Nothing is worked out from what was said of other loaves, even of the same recipe.
- The last page scores every loaf exactly, however the game ended.
- The diary ends by naming the loaf with the highest number that it shows, of either kind, and the
  latest of equals, unless none is above 0. That row begins `Best so far:`, or on the last page
  `Our best:`, and says `at least` when that loaf's row does.
- A seat is kept until its game ends, even after `quit`. Between games, a player who leaves has to
  `join` again. Rejoining ends the seat's older connection.
- A game that everyone has left is kept for at least an hour, unless 1,000 others are left after it.
  After that hour, a `join` is refused with a warning, which doesn't restart the hour. If that
  connection's next `join` is for the same kitchen, it takes the kitchen over.
- Any `join` uses a warning up, even one that's refused or mistyped. A warning also lapses if anyone
  has been in the kitchen since, even if it has been abandoned again.
- After a game, `diary` shows its last page until the next one starts or the kitchen empties.
- A player who was away when their game ended gets its last page from their `rejoin` line, as often
  as they like, even once they have a new seat. The latest 1,000 such pages are kept, one for each
  game however many missed it, and apart from the games that everyone has left. A player is only away
  once the server has seen their connection end.
- A name is within the limits if it is so either as typed, or in Unicode's composed form (NFC).
- A kitchen's case doesn't matter. A player's or a relative's name is taken if another, of either
  kind, differs only in case, in invisible characters or in the form of a letter or a digit, such as
  full-width. `ask` and `uninvite` find a relative by any such spelling.
- A kitchen's name is measured once its case is folded, which spells out ligatures.
- Table talk is free, so a player may give their own memory away. The server never does it for them.
- The server is for people who trust each other, so it has no quotas, and a player needs no
  invitation. Games need not outlive it.
- A line has up to 512 bytes.
- Lines are wrapped at 79 columns, even inside a word, and what's carried over is indented.
- `start`, `skip`, `stop` and `quit` are refused if words follow them, since that's probably talk.
- A player is disconnected after two silent hours, or on falling 64 KB behind in reading.
