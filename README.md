# The Way She Made It

A cooperative deduction game for one to six players, played over TCP.

Marta's recipe card is smudged. Her widower and their family have four Sundays, with three loaves
on each, to bake her bread again. Each of them remembers just one quality of it: the crust, the
sourness, the height, the crumb, the color or the moisture.

## Running it

    stet build
    tmp/main --listen 127.0.0.1:9000

Each player connects with any line-by-line client, such as `nc 127.0.0.1 9000` or `telnet`. For
players on other machines, listen on `0.0.0.0:9000`. Anyone who can reach the port can take a seat or
spoil a game, so only open it to people you trust. Nothing is encrypted, and games are kept in
memory, so they end when the server stops.

## Playing

Agree on a name for your kitchen. One player types `join novak Ann`, another `join novak Ben`, and
when everyone is there, anyone types `start`. You all see the card and some baking tips, and only
you see the lines marked `(only you)`. Then, for each loaf:

1. The baker changes one ingredient or timing, as in `change rye 50`. That affects several qualities.
2. Everyone tastes the loaf in private: `(only you) Loaf 2 is a little too dry.`
3. Everyone compares it with an earlier loaf, as in `compare 1` or `compare 1 nearly there`. The
   table hears: `Ann: It's moister than loaf 1, and closer to hers. "nearly there"`

You win as soon as one loaf satisfies every memory, whether or not it's her recipe. Whether you win,
lose or call it off, the game ends with your baking diary beside her original card.

The diary keeps score. Once every player has compared a loaf, it says how many memories that loaf
satisfies, as in `Just like hers for 2 of 3.`, and it ends by naming the best loaf so far. On the
last page, every loaf has its score.

| Command | What it does |
|-|-|
| `card` | Shows her card, the latest recipe, the allowed amounts and whose turn it is |
| `memory` | Shows what you remember, and what you made of each loaf |
| `diary` | Shows every change, comparison and letter so far, and keeps score |
| `tips` | Says what each ingredient and timing does |
| `invite NAME`, `uninvite NAME` | Adds or removes a relative who plays by post, between games |
| `ask NAME N` | Has a relative compare the latest loaf with loaf N, once for each Sunday |
| `say WORDS` | Talks to the table. The game is best if you keep your memory to yourself |
| `skip` | Goes on without whoever has kept the game waiting for two minutes |
| `stop` | Asks to call off the game, which ends once everyone who is connected has typed it |
| `rejoin KITCHEN KEY` | Gets your seat back during a game. You're given this line when you join |
| `help`, `quit` | List the commands, and leave |

### Playing alone, or with relatives far away

A kitchen holds six and a game needs two, but some may be relatives, whom the server plays. Each
remembers a quality of their own, and the loaf has to satisfy them too. They never bake and seldom
write, so the more you invite, the harder the game. To play alone:

    join novak Ann
    invite Vera
    start

Each relative's first letter comes at the start: `Vera writes: Loaf 1 is far too crusty.` After that
they only write when someone asks. If you `change baking 35` and `ask Vera 1`, you might get:
`Vera writes: Loaf 2 is softer than loaf 1, and closer to hers.`

Anyone may ask, on their turn or not, but each relative answers only once for each Sunday: loaves 2
to 4, 5 to 7, 8 to 10, and 11 onward. An answer that you don't use is lost.

A score counts the relatives too, but never gives away what they haven't written. So during a game,
a loaf is only scored once each of them has written about it, or all but one of the family have
found it just like hers. The best so far is the best of those, and the rest wait for the last page.

## How far it's checked

### Proved

The game's rules:
- Changing any one amount changes at least two qualities of the loaf. The same recipe always bakes
  the same loaf, because the compiler checks that baking uses nothing but the recipe.
- A game is won exactly when its latest loaf satisfies every player's and every relative's memory,
  and lost exactly when its last allowed loaf doesn't. No loaf is baked after either.
- Whatever can be read on a dealt card, including a note in the margin, is true of her recipe.
- Her recipe satisfies every memory, and like every recipe, it holds only allowed amounts.
- Every dealt game can be won within its Sundays, with any number of relatives: a family that bakes
  her amounts one by one is never refused, and wins. That they can work those amounts out isn't
  proved. The first loaf never wins.
- A turn changes exactly one item, only the player whose turn it is can take it, and the diary
  records that player and that item.
- Every comparison in the diary is true of her loaf. A player's own added words can be anything.
- Given a loaf and a memory, a taste truly says too much, too little or just right, and "far" or "a
  little". That each taste is of the loaf that it names is only tested.

Seats:
- A connection acts under its own id, and has at most one seat, in one kitchen. Joining or playing
  there changes no other kitchen.
- Only the baker's connection can bake, and only a player's own can compare for them, except that the
  server does so, adding no words, for one who is away or skipped. A fair change or comparison is
  always accepted.
- Nobody loses a turn unless they're away, or are the baker whom a skip was waiting for. A skip costs
  nobody anything until two minutes after the game last moved. That it then works is only tested.
- It takes a seat's key to get it back, and leaving gives up only your own seat. Each key is 16
  random bytes, and each deal comes from a new random seed.

Calling a game off:
- A game is called off exactly when a player types `stop` and everyone else who is connected has a
  request standing. Any other `stop` during a game leaves the turn, the diary and the wait for a skip
  as they were. With no game, it's refused.
- Only a connection's own `stop` makes its request. That stands until the next loaf is baked, the
  game ends, or the player leaves or rejoins, and no longer. Leaving and rejoining never end a game.
- A game that's called off is neither won nor lost, and takes no more loaves.

Relatives:
- A kitchen never holds more than six of both kinds, and its game has a memory for each, all of
  different qualities. Only a player is ever the baker, or owes a comparison.
- Every letter in the diary is true of its writer's memory. Each relative has one first letter, and
  at most one answer for each Sunday. `start` and `ask` send everyone the letters that they add.
- A relative answers exactly when a player asks them during a game, names an earlier loaf, and finds
  that they haven't answered for this Sunday. Finding a relative by name is only tested.
- Asking leaves the turn, the comparisons that are owed, the wait for a skip and the requests to stop
  as they were.
- While a kitchen lasts, only `invite` and `uninvite` change its relatives, and never during a game.

Scores:
- Each score that's worked out for a loaf, during a game or for the last page, is the number of
  memories that it satisfies. That it's printed under that loaf, and out of how many, is only tested.
- During a game, a loaf has no score until every player has compared it, and has one once the whole
  family has. For the last page, every loaf has one.
- The loaf that's named as best has the score that's given for it. No other score in that diary beats
  it, and no later one equals it. A best loaf is found exactly when some score is above 0.

Secrets (src/proofs/secrets.stet):
- Until the game ends, nothing that a kitchen tells you, even in a refusal, depends on a smudged
  amount, or on another player's or a relative's memory, beyond the card and the diary's
  comparisons and letters, which are meant to give something away. Scores add nothing to those.
  Going on also shows that a loaf hasn't won.
- Nothing that a kitchen tells you depends on anyone's key, even at the end, except whether a key
  that's tried opens a seat. The line with a new key is addressed only to its owner.
- The last page only comes out for a winning loaf, the last loaf, or a `stop` that everyone who is
  connected has agreed to.

Pages:
- `card`, `diary` and `memory` are made from your own game, its family's names in order, and your own
  memory, and the last page from the game that just ended. Each item's amounts on the card and the
  last page are taken from that game.

These proofs say nothing of how long a reply takes, or of a command that panics, which changes
nothing and ends its connection. They stop where a page's contents are put into words and columns,
and where mail is put in an outbox.

### Only tested

- The words. Every taste, comparison, recollection and tip is spelled out in a test. Generated games
  are played with players coming and going, with and without relatives, and their cards, diaries,
  letters, notes and last pages are read back against a separate record (src/reading.tests).
- That the tips are true, that five amounts are smudged, and that no game is won in two changes.
- Which loaves are scored during a game, of those that a relative hasn't written about.
- Whom a `stop` names as yet to agree.
- Whom an `invite` or an `uninvite` adds or removes, and when invitations end. Whom a call names as
  one to ask, and from which loaf a refusal says that they can be asked again.
- That a refusal goes only to the player who asked.
- That names differ by more than what can't be seen, and that a player's words fit the screen and
  never begin a row of it. That the `rejoin` line comes on one row, whatever the kitchen's name.
- Reading commands, the name on table talk, whose seat a dropped connection leaves, that a game
  never waits for someone who is away, how long games and connections are kept, and 600 players at
  once.

### Checked as it runs

When a deserted kitchen is thrown away, the server first checks that nobody is in it.
