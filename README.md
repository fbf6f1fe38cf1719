# The Way She Made It

A cooperative deduction game for two to six players, played over TCP.

Marta's recipe card is smudged. Her widower and their family have four Sundays, with three loaves
on each, to bake her bread again. Each of them remembers just one quality of it: the crust, the
sourness, the height, the crumb, the color or the moisture.

## Running it

    stet build
    tmp/main --listen 127.0.0.1:9000

Each player connects with any line-by-line client, such as `nc 127.0.0.1 9000` or `telnet`. For
players on other machines, listen on `0.0.0.0:9000`. Nothing is encrypted, and games are kept in
memory, so they end when the server stops.

## Playing

Agree on a name for your kitchen. One player types `join novak Ann`, another `join novak Ben`, and
when everyone is there, anyone types `start`. You all see the card and some baking tips, and only
you see the lines marked `(only you)`. Then, for each loaf:

1. The baker changes one ingredient or timing, as in `change rye 50`. That affects several qualities.
2. Everyone tastes the loaf in private: `(only you) Loaf 2 is a little too dry.`
3. Everyone compares it with an earlier loaf, as in `compare 1` or `compare 1 nearly there`. The
   table hears: `Ann: It's moister than loaf 1, and closer to hers. "nearly there"`

You win as soon as one loaf satisfies every memory, whether or not it's her recipe. Win or lose, the
game ends with your baking diary beside her original card.

| Command | What it does |
|-|-|
| `card` | Shows her card, the latest recipe, the allowed amounts and whose turn it is |
| `memory` | Shows what you remember, and what you made of each loaf |
| `diary` | Shows every change and comparison so far |
| `tips` | Says what each ingredient and timing does |
| `say WORDS` | Talks to the table. The game is best if you keep your memory to yourself |
| `skip` | Goes on without whoever has kept the game waiting for two minutes |
| `rejoin KITCHEN KEY` | Gets your seat back. You're given this line when you join |
| `help`, `quit` | List the commands, and leave |

## How far it's checked

These are proved of the game's rules:
- Changing any one amount changes at least two qualities of the loaf.
- A game is won exactly when its latest loaf satisfies every memory, and lost exactly when the
  thirteenth doesn't. No loaf is baked after either.
- Whatever can be read on a dealt card, including a note in the margin, is true of her recipe.
- Her recipe satisfies every memory, and like every recipe, it holds only allowed amounts.
- A turn changes exactly one item, and only the player whose turn it is can take it.
- Every comparison in the diary is true, and so is whether a taste says too much, too little or just
  right. A player's own added words can be anything.

The same recipe always bakes the same loaf, because the compiler checks that baking uses nothing but
the recipe.

The rest is only tested: that memories stay private, that a game can be won in its Sundays, that the
tips are true, reading commands, putting the card, tastes and comparisons into words, matching
players to seats, leaving, skipping and rejoining, and 600 players at once. That the last page isn't
written before the game is over is checked each time that it's written.
