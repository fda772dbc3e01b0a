# Reviews

## 2027-01-09, a second review, of commit 520a217

**Three bugs were found,** and each needs an uncommon setting. The released site was driven in
Chromium, by mouse, keys and emulated touch. No other browser was tried, and no real phone. "Case 1"
is the game in the ticket about carrying a game over: Seniors no. 77, with 2 of 5 samples left.

### Bugs

1. **After one failed save, a tab can stop saving, and lose whole games with no new warning.**
   - Input: open case 1, fill the site's local storage with another key, and ask Noor. Dismiss "Your
     changes couldn't be saved on this device", and remove that key. In a second tab, open Seniors
     no. 5, press the right arrow, and close the tab. In the first, name every stretch and hand in.
     Press "Another hairstyle", ask two students, finish that game too, and reload.
   - Right: both games are saved. There's room again, and README.md says that every move is saved at
     once, and that the page warns when it can't be. Without the second tab, the next move is saved.
   - Seen: the tally said "2 lost", with no notice, but nothing was saved, though storage held under
     3 KB. After the reload the new game had "5 of 5 left" and no marks, and no. 77 was case 1 again,
     unfinished. If the first warning isn't dismissed, it stays up, and still nothing is saved.
2. **The hairstyle vanishes when the browser resets its graphics,** as after a GPU crash.
   - Input: open case 1 with accelerated canvases, and send DevTools' `Browser.crashGpuProcess`. I
     ran Chromium with `--use-gl=angle --use-angle=swiftshader --enable-unsafe-swiftshader
     --ignore-gpu-blocklist --enable-gpu-rasterization`.
   - Right: the pictures come back, since the browser restores each canvas and tells the page so.
   - Seen: every canvas went blank. A move brought back the lens, the ribbons and the chart. But the
     head, the three braids and the samples' pictures were still gone after more moves and 15
     seconds. A resize brought back the hair, and a reload the samples. No move was lost.
3. **On a narrow phone, or with large text, Zuri's button is cut off.**
   - Input: open case 1 on a touch screen of 280 by 653. Or use 360 by 800, with the browser's
     default font at 24 pixels.
   - Right: all three names can be seen and tapped. Zuri works on every braid, and the ticket about
     being sure says that a phone gets the whole feature.
   - Seen: at 280 the row reads "Amara", "Noor", and then 4 of the 53 pixels of her button, without
     her name. That sliver takes a tap, but a swipe doesn't bring the rest. With the large font none
     of it shows. At 300 wide, 24 pixels show, and at 320, 44. Nothing scrolls sideways, so a check
     for that passes.

### For the owner to decide

Each of these was seen, and may be as you want it. The first review's five questions are still open.

1. **On a phone, the marking buttons jump by a row as the tip comes and goes.** At 390 by 800, give
   braid 1 to Amara, and tap "I'm sure". The buttons move up 39 pixels. A tap on the same spot half
   a second later, to take it back, gives the stretch to Zuri. Undo mends it. Should they stay put?
2. **A second tap on "Hand in my answer" can skip the verdict.** "Another hairstyle" takes its place.
   A quick double click is ignored, but two taps half a second apart opened a new challenge. The game
   is saved, and the browser's Back returns to it, though the page doesn't say so.
3. **A double click on "Remove handover", or a held M, clears a name.** In case 1, give 9–40 to
   Amara, and do either on crossing 9. The pin is back where it was, but 9–40 has no name, and 1–8 is
   no longer sure. After the double click, it takes two Undos to mend.
4. **With full storage, a damaged save is written over with no copy.** Save case 1 and another game,
   change "zuri" to "zora", fill the storage, and move the lens in the other game. Case 1's text is
   gone, and there's no "notebook.unread", which README.md promises without that exception.
5. **"Rival's odds" can say 100% and be wrong.** That was so for 50 of the 2,412 crossings where it
   said 100%, in 6 of 30 games. Hand in case 1, and see crossing 5 of braid 3. Should it stop at
   99%?

### What else was tried

- 30 games with random marks, at all three levels, including Beginners 5103 and 57386, and each
  level's no. 99999. The scores and the sure counts matched a count of what the page says of each
  crossing. A separate model, fed the page's rounded figures, came within about a point of every
  line, and chose as the rival did on 4,312 of 4,320 crossings.
- The real clipboard: allowed, denied, and on a page served without HTTPS.
- Keys under "How to play" and the menu, after a button is disabled, with Caps Lock and with
  modifiers. A drag that ends off the canvas.
- Back to a page that the browser had kept, after another tab had finished its game. A link's game
  with full storage. Fifteen odd addresses, with bad escapes, huge numbers and repeated names.
- Twelve screen sizes, during play and after the verdict, looking for what's cut off. Windows down to
  30 pixels wide, and changes of pixel density.

## 2027-01-09, of commit 333234b

**No bug was found.** The built site was driven in Chromium, by mouse, keys and emulated touch. No
other browser was tried, and no real phone.

### What was tried

- 24 games of 220 random moves, at all three levels, with undo, redo and reloads. The marks and the
  lens matched a separate model. Each game was carried to a second browser, where its figures,
  canvases and saved text were the same, before and after the verdict.
- Links with text after them, two game parts, or `&amp;` for `&`. Older and newer links over an
  unfinished game, a link over a finished one, and Back and Forward around them.
- Double clicks and held keys on "Ask" and "Hand in", and keys pressed during the link's question.
- Three tabs at once, a frozen tab, full storage, blocked storage, edited saves, and 50 saved games,
  with which a move takes about 5 ms.
- Nine screen sizes from 280 to 1366 wide, with a clipboard that refuses. Nothing scrolled sideways,
  and the bench fitted at 1366 by 650.

### For the owner to decide

Each of these was seen, and may be as you want it. The likeliest to hurt come first. "Case 1" is the
game in the ticket about carrying a game over: Seniors no. 77, with the lens on braid 2, crossing 8.

1. **Scrolling a phone moves the lens.** Open case 1 at 390 by 800, where the chart is below the
   fold, and swipe up from braid 3. The page scrolls, but the lens also jumps to braid 3 and measures
   five crossings. The name buttons now ask "Who did 1–48?" in place of "Who did 1–8?". A swipe on
   the chart moves the lens too. A pin goes back when a touch turns into a scroll. Should the lens?
2. **An older link gives samples back, and the game still counts.** This is README.md's open
   question. In Seniors no. 77, copy the game before ordering. Order three samples, open the link and
   take its game, and repeat. I saw nine samples, every student at every braid's setting, on a budget
   of five. The rival got only the last three, and the game went into the tally.
3. **A verdict lasts only while its game is among the last 50.** Finish case 1, press one arrow key
   in each of 50 other challenges, and open case 1's link. It opens unfinished, with no notice, and
   can be handed in again. Should games that were only glanced at push out finished ones?
4. **Some damage to a save loses marks without a notice.** It took a hand edit. In case 1's saved
   text, change `"size":56` to `"size":57`. The game opens with its samples but no marks on any
   braid, and the next move saves over them, with no copy in "notebook.unread". A finished game
   reopens as unfinished. Should a save that doesn't fit its braids count as damaged?
5. **A double click on the link's question reaches the braids under it.** At 1366 by 650, a double
   click on "Use the link's game" brings up case 1 with the lens on crossing 34, and not 8. "Keep the
   one here" does the like, and so does a double tap on a phone. No mark changed.

### What's called proved

With these three slips planted in a scratch copy, `stet prove` still passed. The committed code has
none of them, and the tests weren't run against them. README.md is corrected in the next commit.

- `take_in` in session.stet lets a link replace progress whatever the player answered.
- `undo` in play.stet puts a fresh game on the table after the verdict.
- `new_challenge` in session.stet halves its roll, so that half of the numbers never come up.
