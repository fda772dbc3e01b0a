# Reviews

## 2027-01-09, of commit 333234b

**No bug was found.** The built site was driven in Chromium, by mouse, keys and emulated touch. No
other browser was tried, and no real phone.

### What was tried

- 24 games of 220 random moves, at all three levels, with undo, redo and reloads. The marks and the
  lens matched a separate model. Each game was carried to a second browser, where its figures,
  canvases and saved text were the same, before and after the verdict.
- Links with text after them, two game parts, or `&amp;` for `&`. Older and newer links over an
  unfinished game, a link over a finished one, and Back and Forward around them.
- Double clicks and held keys on "Ask" and "Hand in", and keys pressed during the link's question.
- Three tabs at once, a frozen tab, full storage, blocked storage, edited saves, and 50 saved games,
  with which a move takes about 5 ms.
- Nine screen sizes from 280 to 1366 wide, with a clipboard that refuses. Nothing scrolled sideways,
  and the bench fitted at 1366 by 650.

### For the owner to decide

Each of these was seen, and may be as you want it. The likeliest to hurt come first. "Case 1" is the
game in the ticket about carrying a game over: Seniors no. 77, with the lens on braid 2, crossing 8.

1. **Scrolling a phone moves the lens.** Open case 1 at 390 by 800, where the chart is below the
   fold, and swipe up from braid 3. The page scrolls, but the lens also jumps to braid 3 and measures
   five crossings. The name buttons now ask "Who did 1–48?" in place of "Who did 1–8?". A swipe on
   the chart moves the lens too. A pin goes back when a touch turns into a scroll. Should the lens?
2. **An older link gives samples back, and the game still counts.** This is README.md's open
   question. In Seniors no. 77, copy the game before ordering. Order three samples, open the link and
   take its game, and repeat. I saw nine samples, every student at every braid's setting, on a budget
   of five. The rival got only the last three, and the game went into the tally.
3. **A verdict lasts only while its game is among the last 50.** Finish case 1, press one arrow key
   in each of 50 other challenges, and open case 1's link. It opens unfinished, with no notice, and
   can be handed in again. Should games that were only glanced at push out finished ones?
4. **Some damage to a save loses marks without a notice.** It took a hand edit. In case 1's saved
   text, change `"size":56` to `"size":57`. The game opens with its samples but no marks on any
   braid, and the next move saves over them, with no copy in "notebook.unread". A finished game
   reopens as unfinished. Should a save that doesn't fit its braids count as damaged?
5. **A double click on the link's question reaches the braids under it.** At 1366 by 650, a double
   click on "Use the link's game" brings up case 1 with the lens on crossing 34, and not 8. "Keep the
   one here" does the like, and so does a double tap on a phone. No mark changed.

### What's called proved

With these three slips planted in a scratch copy, `stet prove` still passed. The committed code has
none of them, and the tests weren't run against them. README.md is corrected in the next commit.

- `take_in` in session.stet lets a link replace progress whatever the player answered.
- `undo` in play.stet puts a fresh game on the table after the verdict.
- `new_challenge` in session.stet halves its roll, so that half of the numbers never come up.
