# Reviews

## 2027-01-08, of d76102c
Three bugs, none of which loses a story. Points are in bits, and a census is eggs, feeding, crowded out, in chambers and flown. *A bare sheet* is `?sheet=1`, wound back to 0:00, with wild beetles then switched off.

### Bugs, worst first
**1. A link doesn't open a second time in the same tab, and nothing says so.**
- **Input:** open `/#story=AQECALAJkBwAVwAAVDMTFkSaWchDAAFFZiYgRJqZw0MBRZpZKkQz88lDAUUz8zNEzQzXQwBGdyOcJQ`, which shows "0:20 of 1:00". Tap Knot at (1100, 450), or press Fresh sheet. Then go to the same link again in that tab, as a ranger would to start the talk over for the next group.
- **Right answer:** the link's story, paused at "0:20 of 1:00" with no knot, after asking if something would be lost. README.md says that a link opens at its moment, and that a sheet lasts if you keep its link.
- **What it did:** nothing. It went on showing "0:20 of 0:20" with the knot, or the empty sheet at "0:00 of 0:00", under the link's address. A reload does open it.
- **Another way in:** add a knot to your own sheet, go to that link, and choose to stay when the browser asks. Copy your own link to be safe, and go to the first one again. You aren't asked, and it doesn't open.
- Seen in headless Chromium, navigating through DevTools. The Fresh sheet case was tried as a typed address, a bookmark and a followed link.

**2. A short stroke can give quite another nursery than it did before strokes were simplified.**
- **Input:** on a bare sheet, draw Ash from (1100, 450) through (1104, 452), (1107, 454), (1110, 456) and (1114, 457) to (1118, 457). Let go, and play to 0:15.
- **Right answer:** a stub 15 bits long with 1 egg, as the page gives at 016957b. The ticket and README.md say that on open bark her tunnel lies within three bits of that one. README.md's exception for short strokes only covers when she sets out on her own shape, and not whether she does.
- **What it did:** she went on to bore two whole arms, with 49 eggs.
- It's rare: 17 of 3,000 generated strokes of 10 to 40 bits had a stub one way and a whole nursery the other.

**3. A stroke that's let go while the GPU is lost stays held.**
- **Input:** on a bare sheet, press Play, and drag Elm from (1100, 450) to (1112, 450). A second later lose the GPU for five seconds (`tab.lose_gpu()`), and let go meanwhile.
- **Right answer:** once the GPU is back she bores her own shape, since README.md says that she only waits until the stroke is let go. Without the loss, the census at 0:27 is 0, 18, 11, 20, 0.
- **What it did:** the sheet played on, and she had no egg at 0:56.

### For the owner to decide
README.md names the first four.
- **A finger that trembles on a phone can make a long link.** At 360 by 640, I drew 30 pixels by touch and rested for a minute. Trembling by up to one pixel each way gave 109 characters, and by up to two gave 3,072. The ticket says that a tremble adds no length, by touch and at any zoom. README.md only allows three bits, which is less than a pixel there.
- **An old link stays long when it's copied afresh.** One of 8,022 characters came back as 8,022. So the talk that the ticket is about has to be drawn again.
- **A looping stroke may stop far from where it did.** In 10 of 400 curly strokes of 200 bits, her tunnel was over 25 bits longer or shorter. One went from 172 bits and 37 eggs to 68 and 14.
- **After a short stroke, her own shape differs in size, as well as in how it lies.** Elm from (1100, 450) to (1117, 450), at a bit a tick, went from 168 bits and 45 eggs to 208 and 60.
- **Copy link does nothing while the GPU is lost.** If it doesn't come back, the page only says that it needs WebGPU, and an unsaved talk can't be kept.

### Tried, with nothing wrong
- Two random sessions in Chromium, of 80 steps each: strokes, knots, the switch, the slider, Hurry, Undo and Redo, with some Undos in mid-stroke. After every ten steps, the link gave the same clock, census and marks in a second browser.
- Undo and Redo by their keys once a button that had the focus is disabled. The slider dragged away and back, by mouse and by finger, and then Hurry, End or Undo.
- Links to stories of five minutes, one hour and eight hours. With drawing off they opened in 1.6, 1.8 and 6.4 seconds, and no jump back took over 1.5.
- Short straight strokes, corners, arcs and hairpins, against the same strokes with every point kept. None of the 3,000 short strokes in bug 2 was left without an egg.

I didn't try a real GPU or another browser, and I didn't check the picture or a print.

## 2027-01-08, of 6b182e6
The code is the same as in the review above, so I looked where that didn't: the picture, prints, fingers, odd addresses and a sheet that's left alone. I found two more bugs, and neither loses a story. All of it was in headless Chromium, on its software GPU, or by `stet eval`.

### Bugs, worst first
**1. If the GPU is lost while a print is being saved, Save a print never works again, and nothing says so.**
- **Input:** open `?sheet=1`, pause, and tap Elm at (1100, 450). Press Save a print, and lose the GPU half a second later (DevTools' `Browser.crashGpuProcess`). Wait until the picture is back, and press Save a print again.
- **Right answer:** the first press gives the PNG or "The print couldn't be saved", and the second gives the PNG. README.md says that the button downloads the woodcut, and the rest of the page recovers.
- **What it did:** no file and no message, for either press, or for a third on a fresh sheet. Only a reload brought it back, and that loses the sheet unless its link was copied.
- It happened four times out of four, with the loss from a quarter of a second to two seconds after the press. A loss that's over before the first press does no harm. `tab.lose_gpu()` straight after `tab.click` comes too late, since the print is saved by then.

**2. The hint and the census can hardly be read on a sheet that's inked and magnified.**
- **Input:** open `/#story=AQECAOBd4F02V4i7`, which is the first sheet at 3:20. Press Ink, and zoom in to about three times at 360 by 640, or two at 1376 by 952.
- **Right answer:** a heading that can be read, as it can over magnified bark. A ranger who zooms in on the woodcut still needs the counts.
- **What it did:** it drew nearly black words straight over the black ink and white galleries, with only a faint glow. At 360 by 640, the hint and most of the census's labels were lost in the pattern.

### For the owner to decide
- **A slow hand's mother is cut off by her own larvae.** On a bare sheet in a Hurry, draw Elm steadily from (1100, 450) to (900, 450) in 13 seconds, or in 52 with Play. They overtake her and she stops about halfway, with 26 eggs. Drawn in 7 seconds in a Hurry, she lays 61. It begins at about four bits to a second of the sheet's time, which in a Hurry at full zoom is some 130 pixels a second in a 1376 by 952 window. README.md says that she stops at what she can't pass, but only warns of loops and hairpins.
- **In the woodcut, galleries that reach the sheet's edge run into its pale outline.** In a print of the link in bug 2, that joins 21 galleries in one patch of bare paper, and 6 in another. No other two of its 863 galleries touch.
- **Two slips of the hand begin a tunnel:** a pinch whose first finger slides 12 pixels before the second lands (8 is safe), and a double click on Peel another, whose second click falls on the new sheet.

### Tried, with nothing wrong
- A story with a knot and a tunnel added in the past gave the same print, byte for byte, live, after Undo and Redo, and from its link in another browser. After Undo, it gave the same as a link to the story before.
- Forty sheets that were left alone were each inked, between 2:49 and 4:59, and then replaced. One was also followed in the browser.
- `?sheet=` with negative, largest, too large and unreadable numbers, each followed by Fresh sheet and a link. Broken escapes after the #.
- Eggs on both sides, at 24 angles for each species. Some 240 random taps for each all gave eggs, and no rest of 5 to 30 seconds in a straight stroke blocked her. A nursery's note agreed with the census at seven moments.
- A cancelled touch on the sheet and on the slider, a two-finger tap, turning a phone in mid-stroke, the right button in mid-stroke, and letting go over the toolbar. Undo's keys under a dialog, with Caps Lock and on a Russian keyboard. Back and Forward.
- A sheet crammed with 2,843 larvae hurried along at 57 frames a second, with drawing off. The slowest thing was an Undo to the end of an eight-hour story, which held the page for 8 seconds.

I didn't try a real GPU, a real phone or another browser.
