# Reviews

## 2027-01-08, at 3ab5ec2

No bug found. Everything below was tried on the built server, over TCP.

### For the owner to decide

These follow README.md and NOTES.md, or a fair reading of them, but could hurt a player. Worst first.

1. **With relatives, "Best so far" can name a loaf that the same diary shows to be worse.** In a game
   of Ann, Ben, Cy and the relative Di, only Cy found loaf 2 just like hers, and Di was asked about
   it. Ann and Cy both found loaf 3 just like hers, and all three players compared it. Loaf 3 had no
   score, and the diary ended `Best so far: loaf 2, just like hers for 1 of 4.` Nothing in the diary
   says that a score is being held back, so it leads the family away from their better loaf, which
   is what the ticket set out to prevent. The ticket would score loaf 3. This is a cost of the open
   question in NOTES.md, and it came up in 97 of the 1,500 random games.
2. **A dropped connection loses a player their say in a `stop` at once.** Ben's connection closed, and
   a moment later Ann's first `stop` ended the game. Ben's `rejoin` was refused, though he could
   `join` and read the last page.
3. **Nobody can remove a player.** Eve joins Ann's kitchen before the start and says nothing. She is
   dealt a memory, and Ann's `stop` waits for her for as long as she's connected.
4. **A restart loses every game.** Players are told that the server is closing, and `rejoin` then
   finds no such kitchen.
5. **Case does matter for the Turkish dotless i.** `join Işık Ann` and `join ışık Ben` open two
   kitchens, and `uninvite IŞIK` doesn't find the relative Işık. That's Unicode's default pairing of
   I with i, but NOTES.md says without exception that case doesn't matter.

### What was tried

- 1,500 random games of two to six, with every mix of players and relatives, who quit, rejoined,
  took over their own seats and called games off: 13 won, 1,365 lost and 122 called off. A separate
  model checked the cards, tastes and endings, and every comparison, letter, score and best loaf in
  34,307 diaries, including those shown on rejoining and on the last page.
- Three players sending `start`, `change`, `ask`, `compare` and `stop` at once, some of them twice,
  in 100 games. Each took effect as often as the rules allow, and no more.
- A `skip` before and after two real minutes, with requests to stop standing. A stranger's `join`,
  wrong key, `diary` and `stop` during a game.
- The `rejoin` line for 4,484 kitchen names with odd cases, ligatures and combining marks. The last
  page's columns in 150 six-player games with wide names, and remarks of emoji and invisible
  characters.
- Lines of 512 and 513 bytes, half a line while mail arrives, 3,000 pasted lines, a half-closed
  connection, escape codes, bad UTF-8, huge numbers, and a remark that looks like a score.

The one-hour hold, the two-hour silence, the 1,000 deserted games and a player who stops reading
weren't tried.

## 2027-01-08, at d32a645

One small bug found. This review looked where the one above didn't, again on the built server.

### Bug

1. **A remark of 21 to 40 Japanese characters is refused as being over 40.**
   - Input: `join novak Ann`, `invite Vera`, `start`, any allowed `change`, and then
     `compare 1 おばあちゃんのパンにだいぶ近づいてきたと思う`, whose remark has 22 characters.
   - Right answer: the comparison is accepted, since NOTES.md says that "its own words may be 40
     characters long".
   - What it did: `Sorry, keep it brief: 40 characters at most.` The first 20 characters are accepted.
     21 emoji are refused too. A test in src/command.tests expects such a refusal, so the lower limit
     may be meant. If so, the refusal and NOTES.md both give the player the wrong limit.

### For the owner to decide

The five above still stand. These are new, worst first.

1. **After an hour's break, a player's own `join` wipes the family's game without warning.** Ann and
   Ben both left a game. An hour later, Ann typed `join` with her kitchen and name, which is what the
   welcome says to type, and got an empty kitchen. Ben's key then opened nothing. A minute earlier a
   `join` was refused with a pointer to `rejoin`, and in another kitchen `rejoin` still worked after
   the hour. It follows NOTES.md, but nobody is told that a game was there.
2. **A player who is away at the end may never see the last page.** Ben dropped out, and Ann finished
   the game and quit. Ben's `rejoin` found no such kitchen, and after a `join`, `diary` said that the
   baking hadn't begun. He can't learn how it ended, or what her recipe was.
3. **On some terminals, a player's words can begin a row,** which README.md says they never do. Ann
   typed `say `, 15 of 👍🏽, and ` xxxxxxxxxBen goes home.` In an 80-column tmux 3.3a, which gives a
   skin tone two columns of its own, `Ben goes home.` stood alone on a row, like the server's notice.
4. **Some real names are refused as not "up to 12 letters or digits".** लक्ष्मीनारायण and வெங்கடேஸ்வரன்
   have eight letters each, but their marks count too. Digits other than 0 to 9, as in `राम२`, are
   refused, and so is the non-joiner in the Persian spelling of Alireza.

### What was tried

- 600 random games of every size, with a separate model of what each player is told after each
  command: whose turn it is, who is awaited, whom to ask, who has yet to agree, and who the server
  compares for. That took in 6,893 rejoins, each with its card checked, 3,857 drops, 1,149 skips
  after two real minutes, and 3,327 skips that came too soon. Nothing differed.
- Whether the clues are enough to win, which README.md says isn't proved. A solver that knows the
  oven's numbers, and reads only the card, comparisons and letters, won all of 700 games in seven
  mixes, including one player with five relatives. People have only the tips, so it's harder for them.
- The one-hour hold in real time: a `join` just before and after it, a `rejoin` after it, and a visit
  halfway through, which starts it again.
- The two-hour silence in real time: before joining, during a game, with half a line typed, and while
  others talk. Each was told goodbye on time, and a seat that was tried afterward could be rejoined.
  Blank lines kept a connection open.
- 1,002 deserted games, one of them rejoined. The oldest was dropped once 1,000 others were waiting.
- A player who stops reading, and then reads again, rejoins from elsewhere or stays stuck. Nobody else
  was held up. Six players pasting 500 long lines each at once all got all 3,000.
- A full server, which kept its seated players. 20,000 games on one connection, in a steady 3 MB.
- Telnet's negotiation bytes, a backspace, a byte order mark, odd amounts and units, and mail that
  arrives during an unfinished line that's too long.
