# Reviews

## 2027-01-08, at 3ab5ec2

No bug found. Everything below was tried on the built server, over TCP.

### For the owner to decide

These follow README.md and NOTES.md, or a fair reading of them, but could hurt a player. Worst first.

1. **With relatives, "Best so far" can name a loaf that the same diary shows to be worse.** In a game
   of Ann, Ben, Cy and the relative Di, only Cy found loaf 2 just like hers, and Di was asked about
   it. Ann and Cy both found loaf 3 just like hers, and all three players compared it. Loaf 3 had no
   score, and the diary ended `Best so far: loaf 2, just like hers for 1 of 4.` Nothing in the diary
   says that a score is being held back, so it leads the family away from their better loaf, which
   is what the ticket set out to prevent. The ticket would score loaf 3. This is a cost of the open
   question in NOTES.md, and it came up in 97 of the 1,500 random games.
2. **A dropped connection loses a player their say in a `stop` at once.** Ben's connection closed, and
   a moment later Ann's first `stop` ended the game. Ben's `rejoin` was refused, though he could
   `join` and read the last page.
3. **Nobody can remove a player.** Eve joins Ann's kitchen before the start and says nothing. She is
   dealt a memory, and Ann's `stop` waits for her for as long as she's connected.
4. **A restart loses every game.** Players are told that the server is closing, and `rejoin` then
   finds no such kitchen.
5. **Case does matter for the Turkish dotless i.** `join Işık Ann` and `join ışık Ben` open two
   kitchens, and `uninvite IŞIK` doesn't find the relative Işık. That's Unicode's default pairing of
   I with i, but NOTES.md says without exception that case doesn't matter.

### What was tried

- 1,500 random games of two to six, with every mix of players and relatives, who quit, rejoined,
  took over their own seats and called games off: 13 won, 1,365 lost and 122 called off. A separate
  model checked the cards, tastes and endings, and every comparison, letter, score and best loaf in
  34,307 diaries, including those shown on rejoining and on the last page.
- Three players sending `start`, `change`, `ask`, `compare` and `stop` at once, some of them twice,
  in 100 games. Each took effect as often as the rules allow, and no more.
- A `skip` before and after two real minutes, with requests to stop standing. A stranger's `join`,
  wrong key, `diary` and `stop` during a game.
- The `rejoin` line for 4,484 kitchen names with odd cases, ligatures and combining marks. The last
  page's columns in 150 six-player games with wide names, and remarks of emoji and invisible
  characters.
- Lines of 512 and 513 bytes, half a line while mail arrives, 3,000 pasted lines, a half-closed
  connection, escape codes, bad UTF-8, huge numbers, and a remark that looks like a score.

The one-hour hold, the two-hour silence, the 1,000 deserted games and a player who stops reading
weren't tried.
