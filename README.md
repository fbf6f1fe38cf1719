# The Way She Made It

This is a server for a cooperative deduction game. One to six people play it over TCP, each with a
plain line-by-line client such as `nc` or `telnet`.

Marta's recipe card is smudged. Her widower and their family have four Sundays, with three loaves
on each, to bake her bread again. Each of them remembers a different quality of it: the crust, the
sourness, the height, the crumb, the color or the moisture.

## A first game, by yourself

Build the server, start it in the background, and connect to it:

    stet build
    tmp/main --listen 127.0.0.1:9000 &
    sleep 1
    nc 127.0.0.1 9000

After the welcome, type each line that's marked `>`, without the mark. A `...` stands for rows that
are left out here.

    > join novak Ann
    Ann comes in. In the kitchen: Ann (her husband).
    ...
    > invite Vera
    Ann invites Vera. In the kitchen: Ann (her husband), Vera (by post).
    > start
    ...
    (only you) Loaf 1 is a little too dry.
    Vera writes: Loaf 1 is far too crusty.

    Sunday 1 of 4, loaf 2 of 13. Your turn. Type: change ITEM AMOUNT
    > change baking 30

    Ann changes the baking from 40 min to 30 min, and bakes loaf 2.
    (only you) Loaf 2 is a little too moist.
    ...
    > change baking 50
    Sorry, everyone has to compare this loaf before the next is baked.
    > compare 1
    Ann: It's moister than loaf 1, and closer to hers.
    ...
    > ask Vera 1
    Ann asks Vera about this loaf.
    Vera writes: Loaf 2 is softer than loaf 1, and closer to hers.
    > stop
    Ann asks to call off the game.
    ...
    OUR BAKING DIARY                                  +---------------------------+
                                                      | MARTA'S SUNDAY BREAD      |
    ...
    To play again, type: start
    > quit
    Goodbye.

Press Ctrl-C if `nc` is still waiting, and then stop the server with `kill $!`.

Each game is dealt afresh, so the card, the amounts, the memories, the tastes, the comparison, Vera's
letters and the scores on the last page will differ. The example has two `change` lines so that it
works for any deal. Now and then, loaf 1 is already baked for 30 minutes. The first line then gets
`Sorry, the last loaf already had that amount.`, and the second bakes loaf 2.

## Playing together

For players on other machines, listen on `0.0.0.0:9000`. Anyone who can reach the port can take a
seat or spoil a game, so only open it to people you trust. Nothing is encrypted, and games are kept
in memory, so they end when the server stops.

Agree on a name for your kitchen. One player types `join novak Ann`, another `join novak Ben`, and
when everyone is there, anyone types `start`. You all see the card and some baking tips, and only
you see the lines marked `(only you)`. Loaf 1 is the widower's best guess at the card. Then, for each
new loaf:

1. The baker changes one ingredient or timing to another of the amounts that `card` lists. That
   affects several qualities.
2. Everyone tastes the loaf in private.
3. Everyone compares it with an earlier loaf, and may add a few words, as in `compare 1 nearly there`.
   The whole table hears each comparison, and the next loaf waits for them all.

You win as soon as one loaf satisfies every memory, whether or not it's her recipe. Whether you win,
lose or call it off, the game ends with a last page, which has your baking diary beside her original
card and everyone's memories.

The diary keeps score. Once every player has compared a loaf, it says how many memories that loaf
satisfies, as in `Just like hers for 2 of 3.`, and it ends by naming the best loaf so far. On the
last page, every loaf has its exact score.

| Command | What it does |
|-|-|
| `card` | Shows her card, the latest recipe, the allowed amounts and whose turn it is |
| `memory` | Shows what you remember, and what you made of each loaf |
| `diary` | Shows every change, comparison and letter so far, and keeps score |
| `tips` | Says what each ingredient and timing does |
| `invite NAME`, `uninvite NAME` | Adds or removes a relative who plays by post, between games |
| `ask NAME N` | Has a relative compare the latest loaf with loaf N, once for each Sunday |
| `say WORDS` | Talks to the table. The game is best if you keep your memory to yourself |
| `skip` | Goes on without whoever has kept the game waiting for two minutes |
| `stop` | Asks to call off the game, which ends once everyone who is connected has typed it |
| `rejoin KITCHEN KEY` | Gets your seat back during a game, or shows an ending that you missed. You're given this line when you join |
| `help`, `quit` | List the commands, and leave |

### Relatives

A kitchen holds six and a game needs two, but some may be relatives, whom the server plays. Each
remembers a quality of their own, and the loaf has to satisfy them too. They never bake and seldom
write, so the more you invite, the harder the game.

Each relative's first letter comes at the start, and is their taste of loaf 1. After that they only
write when someone asks. Anyone may ask, on their turn or not, but each relative answers only once
for each Sunday: loaves 2 to 4, 5 to 7, 8 to 10, and 11 onward. An answer that you don't use is lost.

A score counts the relatives too, but never gives away what they haven't written. So during a game,
a loaf's score is only exact once each of them has written about it, or all but one of the family
have found it just like hers. Until then, the diary counts those who have, if there are any:
`Just like hers for at least 2 of 4.` The best so far goes by the numbers shown, of either kind.

### Names

A player's, a relative's or a kitchen's name is one word. It has up to 12 letters or digits, of any
script, and up to 12 marks, joiners or non-joiners besides, and it begins with something that can be
seen. A kitchen's `rejoin` line also has to fit on one row, which leaves its name 28 columns.

### Coming back

A game that everyone has left waits for you to `rejoin`. After an hour, someone else may have its
kitchen: a `join` is warned that an unfinished game is there, and joining again throws it away.

If a game ends while you're away, your `rejoin` line shows you its last page, whoever has the kitchen
by then. The server keeps the latest 1,000 such pages.

## Limits

- A kitchen is found by its spelling, ignoring only case. Typed with and without a non-joiner, it's
  two kitchens.
- Look-alikes from different scripts, such as the Arabic and Persian digits, make different names.
- Case follows Unicode's default pairs, so Işık and ışık differ.
- A terminal that draws emoji wider than Unicode says may wrap a row itself, so a player's words can
  then begin one.
- No last page is kept for a player whose connection died unnoticed before the end.

## How far it's checked

`stet prove --thorough` checks the proofs, and `stet test --thorough --scripts` runs the tests.

### Proved

- **Baking.** The same recipe always bakes the same loaf, and any one change affects at least two
  qualities. A turn changes exactly one item, and only the player whose turn it is can take it.
- **Winning.** A game is won exactly when a loaf satisfies every memory. A family that knew her
  amounts, which are all allowed ones, could always win within its Sundays.
- **Clues.** What can be read on the card is true, and so is every comparison and letter that the
  diary records, apart from a player's own words. A relative answers at most once for each Sunday.
- **Scores.** An exact score is worked out correctly, an "at least" is never too high, and no score
  in a diary beats that of its best loaf.
- **Secrets.** Until the game ends, your only clues to her recipe and to the others' memories are the
  card, your own memory and tastes, the comparisons and letters, and that no loaf has won. Nothing
  else that your kitchen says adds to those, though other players may. It shows your key to nobody
  else.
- **Seats.** A connection acts only from its own seat, and it takes that seat's key to get it back.
  You only lose your turn, or have a comparison sent for you, if you're away or are skipped after two
  minutes.
- **Endings.** A game is only called off once everyone who is connected has agreed. A `join` only
  throws a game away after a warning about that kitchen. A `rejoin` only shows a last page for the
  key of someone who missed it.

### Only tested

- How all of that is put into words and columns, and sent over a connection. Generated games are read
  back against a separate record.
- Reading commands, and the rules for names.
- That the tips are true, that five amounts are smudged, and that no game is won in two changes.
- That a game never waits for someone who is away, that `skip` works after two minutes, and that a
  refusal goes only to the player who asked.
- Whom an `invite`, an `uninvite` or an `ask` refers to, and which scores are exact when a relative
  hasn't written.
- That a warning serves only its own connection's next `join`, and how long games, invitations, missed
  last pages and connections are kept.
- That the built server can carry 600 players at once.

Nothing checks that people can work her amounts out from the clues. The proofs don't rule out an
internal error, which would change nothing and end only the connection that met it.
