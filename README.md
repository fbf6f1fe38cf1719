# The Way She Made It

A cooperative deduction game for one to six players, played over TCP.

Marta's recipe card is smudged. Her widower and their family have four Sundays, with three loaves
on each, to bake her bread again. Each of them remembers just one quality of it: the crust, the
sourness, the height, the crumb, the color or the moisture.

## Running it

    stet build
    tmp/main --listen 127.0.0.1:9000

Each player connects with any line-by-line client, such as `nc 127.0.0.1 9000` or `telnet`. For
players on other machines, listen on `0.0.0.0:9000`. Anyone who can reach the port can take a seat or
spoil a game, so only open it to people you trust. Nothing is encrypted, and games are kept in
memory, so they end when the server stops.

## Playing

Agree on a name for your kitchen. One player types `join novak Ann`, another `join novak Ben`, and
when everyone is there, anyone types `start`. You all see the card and some baking tips, and only
you see the lines marked `(only you)`. Loaf 1 is the widower's best guess at the card. Then, for each
new loaf:

1. The baker changes one ingredient or timing, as in `change rye 50`. That affects several qualities.
2. Everyone tastes the loaf in private: `(only you) Loaf 2 is a little too dry.`
3. Everyone compares it with an earlier loaf, as in `compare 1` or `compare 1 nearly there`. The
   table hears: `Ann: It's moister than loaf 1, and closer to hers. "nearly there"`

You win as soon as one loaf satisfies every memory, whether or not it's her recipe. Whether you win,
lose or call it off, the game ends with your baking diary beside her original card.

The diary keeps score. Once every player has compared a loaf, it says how many memories that loaf
satisfies, as in `Just like hers for 2 of 3.`, and it ends by naming the best loaf so far. On the
last page, every loaf has its exact score.

| Command | What it does |
|-|-|
| `card` | Shows her card, the latest recipe, the allowed amounts and whose turn it is |
| `memory` | Shows what you remember, and what you made of each loaf |
| `diary` | Shows every change, comparison and letter so far, and keeps score |
| `tips` | Says what each ingredient and timing does |
| `invite NAME`, `uninvite NAME` | Adds or removes a relative who plays by post, between games |
| `ask NAME N` | Has a relative compare the latest loaf with loaf N, once for each Sunday |
| `say WORDS` | Talks to the table. The game is best if you keep your memory to yourself |
| `skip` | Goes on without whoever has kept the game waiting for two minutes |
| `stop` | Asks to call off the game, which ends once everyone who is connected has typed it |
| `rejoin KITCHEN KEY` | Gets your seat back during a game, or shows an ending that you missed. You're given this line when you join |
| `help`, `quit` | List the commands, and leave |

### Names

A player's, a relative's or a kitchen's name is one word. It has up to 12 letters or digits, of any
script, and up to 12 marks, joiners or non-joiners besides, and it begins with something that can be
seen. A kitchen's `rejoin` line also has to fit on one row, which leaves its name 28 columns.

### Coming back

A game that everyone has left waits for you to `rejoin`. After an hour, someone else may have its
kitchen: a `join` is warned that an unfinished game is there, and joining again throws it away.

If a game ends while you're away, your `rejoin` line shows you its last page, whoever has the kitchen
by then. The server keeps the latest 1,000 such pages.

### Playing alone, or with relatives far away

A kitchen holds six and a game needs two, but some may be relatives, whom the server plays. Each
remembers a quality of their own, and the loaf has to satisfy them too. They never bake and seldom
write, so the more you invite, the harder the game. To play alone:

    join novak Ann
    invite Vera
    start

Each relative's first letter comes at the start: `Vera writes: Loaf 1 is far too crusty.` After that
they only write when someone asks. If you `change baking 35` and `ask Vera 1`, you might get:
`Vera writes: Loaf 2 is softer than loaf 1, and closer to hers.`

Anyone may ask, on their turn or not, but each relative answers only once for each Sunday: loaves 2
to 4, 5 to 7, 8 to 10, and 11 onward. An answer that you don't use is lost.

A score counts the relatives too, but never gives away what they haven't written. So during a game,
a loaf's score is only exact once each of them has written about it, or all but one of the family
have found it just like hers. Until then, the diary counts those who have, if there are any:
`Just like hers for at least 2 of 4.` The best so far goes by the numbers shown, of either kind.

## Limits

- A kitchen is found by its spelling, ignoring only case. Typed with and without a non-joiner, it's
  two kitchens.
- Look-alikes from different scripts, such as the Arabic and Persian digits, make different names.
- Case follows Unicode's default pairs, so Işık and ışık differ.
- A terminal that draws emoji wider than Unicode says may wrap a row itself, so a player's words can
  then begin one.
- No last page is kept for a player whose connection died unnoticed before the end.

## How far it's checked

### Proved

The game's rules:
- Changing any one amount changes at least two qualities of the loaf. The same recipe always bakes
  the same loaf, because the compiler checks that baking uses nothing but the recipe.
- A game is won exactly when its latest loaf satisfies every player's and every relative's memory,
  and lost exactly when its last allowed loaf doesn't. No loaf is baked after either.
- Whatever can be read on a dealt card, including a note in the margin, is true of her recipe.
- Her recipe satisfies every memory, and like every recipe, it holds only allowed amounts.
- Every dealt game can be won within its Sundays, with any number of relatives: a family that bakes
  her amounts one by one is never refused, and wins. That they can work those amounts out isn't
  proved. The first loaf never wins.
- A turn changes exactly one item, only the player whose turn it is can take it, and the diary
  records that player and that item.
- Every comparison in the diary is true. A player's own added words can be anything. That the table
  hears the same comparison as goes in the diary is only tested.
- Given a loaf and a memory, a taste truly says too much, too little or just right, and "far" or "a
  little". That each taste is of the loaf that it names is only tested.

Seats:
- A connection acts only as itself, and has at most one seat, in one kitchen. Joining or playing
  there changes no other kitchen.
- Nobody else can bake or compare for you, except that the server compares for you, adding no words,
  if you're away or skipped. A change or a comparison that follows the rules is always accepted.
- You only lose your turn if you're away, or are skipped while the game waits for you to bake. Nobody
  can be skipped until two minutes after the last move. That `skip` works then is only tested.
- It takes a seat's key to get it back, and leaving gives up only your own seat. Each key is 16
  random bytes, and each deal comes from a new random seed.
- A `join` only throws a game away if it comes with the server's warning about that kitchen, from a
  time when the game was already abandoned. That a warning only serves its own connection's next
  `join` is only tested.
- A game that ends leaves its last page for the keys of just those who are away. While that page is
  kept, a `rejoin` with its kitchen and one of those keys gets it, and changes nothing. No other
  `rejoin` gets such a page. That the server keeps each, until 1,000 more follow, is only tested.

Calling a game off:
- A game is called off exactly when a player types `stop` and everyone else who is connected has
  agreed. Any other `stop` during a game leaves the turn, the diary and the wait for a skip as they
  were. With no game, it's refused.
- You only agree by typing `stop` yourself. That counts until the next loaf is baked, the game ends,
  or you leave or rejoin.
- Leaving and rejoining never call a game off. That a game is kept after everyone has left is only
  tested.
- A game that's called off is neither won nor lost, and takes no more loaves.

Relatives:
- A kitchen never holds more than six of both kinds, and its game has a memory for each, all of
  different qualities. Only a player is ever the baker, or owes a comparison.
- Every letter in the diary is true of its writer's memory. Each relative has one first letter, and
  at most one answer for each Sunday. `start` and `ask` send everyone the letters that they add.
- A relative answers exactly when a player asks them during a game, names an earlier loaf, and finds
  that they haven't answered for this Sunday. Finding a relative by name is only tested.
- Asking leaves the turn, the comparisons that are owed, the wait for a skip and the requests to stop
  as they were.
- While a kitchen lasts, only `invite` and `uninvite` change its relatives, and never during a game.

Scores:
- An exact score is the number of memories that its loaf satisfies, and an "at least" is never more.
- During a game, a loaf has no score until every player has compared it, and has an exact one once
  the whole family has. For the last page, every loaf has an exact one.
- The best loaf has the highest number in that diary, and is the latest of equals. There is one
  exactly when some number is above 0. If every player has compared a loaf, those who have found it
  just like hers never outnumber the best loaf's score. During a game, a loaf without an exact score
  may still be better.
- All of that is about working the scores out. That they're printed, each under its own loaf, out
  of the right number and with any "at least", is only tested.

Secrets (src/proofs/secrets.stet):
- Until the game ends, your only clues to the smudged amounts and to anyone else's memory are the
  card, your own memory and tastes, the diary's comparisons and letters, and that no loaf has won
  yet. The server adds nothing to those, even in a score or a refusal, though other players may.
- The line with your key is only for you. Nothing else that the server says gives a key away, even at
  the end, except whether a key that's tried opens a seat or a missed last page.
- The last page only comes out for a winning loaf, the last loaf, or a `stop` that everyone who is
  connected has agreed to.

Pages:
- During a game, `card`, `diary` and `memory` are made from your own game's amounts and names, and
  your own memory. The last page is made from the game that just ended.
- That you get the same diary on rejoining, and the last page from `diary` after a game, is only
  tested.

Putting any of this into words and columns, and sending it over a connection, is only tested. The
proofs also say nothing of how long a reply takes, or of a command that hits an internal error, which
changes nothing and ends its connection.

### Only tested

- The words. Every taste, comparison, recollection and tip is spelled out in a test. Generated games
  are played with players coming and going, with and without relatives, and their cards, diaries,
  letters, notes and last pages are read back against a separate record (src/reading.tests).
- That the tips are true, that five amounts are smudged, and that no game is won in two changes.
- Which scores are exact during a game, of loaves that a relative hasn't written about, and that
  there's no row for "at least 0".
- Whom a `stop` names as yet to agree.
- Whom an `invite` or an `uninvite` adds or removes, and when invitations end. Whom a call names as
  one to ask, and from which loaf a refusal says that they can be asked again.
- That a refusal goes only to the player who asked.
- That names differ by more than what can't be seen, and that a player's words fit the screen and
  never begin a row of it. That the `rejoin` line comes on one row, whatever the kitchen's name.
- The limits on names and remarks, which are tried with each character in turn.
- Reading commands, the name on table talk, whose seat a dropped connection leaves, that a game
  never waits for someone who is away, how long games and connections are kept, and 600 players at
  once.

### Checked as it runs

When a deserted kitchen is thrown away, the server first checks that nobody is in it.
