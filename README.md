# Under the Bark
A sheet of bark lies on the forest floor, inside up. Mother beetles bore into it and lay eggs along both sides of their tunnels. Hundreds of larvae eat outward, widening as they grow and bending away from each other and from knots. The crowded ones end early. The well-fed ones hollow a round chamber, turn into beetles and fly off.

    stet run     # serves it at http://127.0.0.1:8080, for a browser that has WebGPU
    stet prove   # proves the claims
    stet test    # takes some minutes, since its GPU is drawn in software

## What you can do
- **Elm, Ash, Spruce:** drag to draw a mother's tunnel, or tap and she bores her species' own shape. If she comes to the end of a stroke without having laid an egg, she waits until it's let go, and then bores that shape from there, once. She stops where she can't get past something. If she's led at less than about five bits to a second of the sheet's time, her own larvae may cut her off. Pausing while you draw avoids that.
- **Knot:** tap to put a knot in the larvae's way.
- **Look:** point at a gallery to read its story, and to see what its larva senses.
- **Ink** rolls the sheet into a woodcut, with its chambers in red. There's ink all round every gallery, even against a knot or the sheet's edge. **Save a print** downloads that as a PNG. Each press ends in a file, or in "The print couldn't be saved" if the GPU is lost before it's made.
- Scroll or pinch to zoom, pause or hurry time, or peel a **fresh sheet**. A second click after Peel another, or a pinch whose first finger has already begun to draw, begins a tunnel. Undo takes it back.
- **By keyboard,** Tab to the sheet. The arrows move a sight, Enter or Space taps there, Shift with the arrows draws, and +, - and 0 zoom. At the window's edge, the sight pushes a magnified sheet along.

Unless it's magnified, the sheet lies between the heading and the timeline, in any window from 360 by 640 or 640 by 360 upward. Only the field note and passing messages may overlap it. The heading has a ground of its own, so it can be read at any zoom, inked or not. Choosing a tool doesn't move the sheet or undo a zoom. In a tall window the sheet is turned a quarter clockwise. A saved print always lies lengthwise.

Wild mothers fly in by themselves, unless you switch them off, and none sets out for 45 seconds after you begin a tunnel or add a knot. Those are the sheet's seconds, which stop while it's paused and go faster in a hurry. Left alone, the sheet fills up in a few minutes, is inked, and gives way to the next. A sheet that you've drawn on stays until you put it aside or leave the page, and you're asked before either. Once you've washed a sheet, or had it on view magnified, time never inks or replaces it, even after you zoom out, and one that's inked already stays so until it's washed. That adds nothing to it, so you aren't asked before it goes. An address such as `?sheet=7` always opens the same sheet.

The three species are loosely modeled on real ones, and their numbers were chosen by eye.

## A sheet's story
- **The timeline** runs from bare bark at 0:00 to the latest moment that the story has reached, with a mark for each tunnel or knot of yours. It lands on whole seconds or the end, by pointer, touch, the arrows, Home or End. Moving it pauses, and shows that moment with whatever you did at it. The tool, zoom and ink stay as they are, and a note on a gallery that hasn't begun yet closes.
- **Play or Hurry** from the past tells the same story again, and carries on live at its end. Looking, zooming, inking and washing never alter what has happened.
- **A change** is beginning a tunnel, adding a knot or flipping the Wild beetles switch. One that's made in the past drops everything later, and lets go of a stroke that was under way then. A refused one drops nothing.
- **Undo** (Ctrl or ⌘ with Z) takes back your last change, a whole stroke at a time. It returns, paused, to the moment and the story that you had just before that change. **Redo** (the same with Shift, or with Y) returns to those that Undo left, until you make another change. Undo or the slider first lets go of a stroke that you're holding.
- **Copy link** gives an address that holds the whole story, or shows it if the browser won't copy. It opens paused at this moment, unmagnified and uninked, with nothing to undo. A damaged link gives a message and an ordinary sheet.
- **Going to a link** always opens it afresh, even in the tab that already has it, and so does reloading its sheet. You're asked first if you've added a tunnel or a knot. If you stay, you lose nothing, and are asked again the next time.

Time never inks or replaces a sheet once you've used its slider, Undo or Copy link, or opened it from a link. A fresh sheet begins a new story, and can't be undone. You're asked first once you've added a tunnel or a knot, even if you've since undone it or gone back before it.

**If the browser takes its GPU away,** time stands still until the picture is back, and the story loses nothing. Copy link still gives the story and the moment that were last on show. You can finish a stroke or close a note meanwhile, but any other change is ignored, and so are the slider, Undo, Redo, Ink and Fresh sheet.

**A link is short.** A story of up to ten changes, whose strokes add up to 1,000 bits or less, has at most 1,800 characters after the #. That holds however slowly you draw, however often the pointer reports, at any zoom, and by mouse, touch or keyboard, up to the bounds below. A hand that rests and trembles adds no length to its stroke. A bigger story just has a longer link, and is never refused.

For that, a stroke is simplified as you draw it. The mother still follows your hand, and on open bark her tunnel lies within three bits of where every move of the pointer would have led her. Taps and knots are kept exactly. A link that was copied before strokes were simplified opens the same story as it did.

Short links and simplified strokes have these limits:
- **An old link's strokes stay long,** even when it's copied afresh. Simplifying them would send the larvae other ways, and a link has to give back the story on show. Draw such a talk again for a short link.
- **Slowly** means up to twelve hours of the sheet's time with a stroke held, in all. A link has to say when the hand moved, so each doubling of that adds about 55 characters. Pauses don't count, and the waits between strokes may last a year.
- **A tremble** is up to three bits each way, even on a phone, where that can be less than a pixel. Zooming in helps. One that's much wider drags the mother about, and counts as drawing.
- **Her own eggs aren't open bark.** Where a loop or a hairpin runs her into them, half a bit can decide whether she gets past, so she may stop elsewhere than she would have.
- **After a short stroke** she may set out on her own shape a few ticks sooner or later than she would have. That shape is drawn by chance at the tick, so it may lie another way, or be another size.
- **At the very length where a stroke earns its first egg,** simplifying may decide between a stub and her own shape.

## The rules
The sheet is a grid of 1360 by 800 *bits* of bark. A *gallery* is all that one larva has eaten, or all that the mothers of one nursery have.

The owner has settled what the spec leaves open:
- A cornered larva's chamber may be no wider than its tunnel.
- Where open ways tie for room, the straighter wins, and then left before right.
- A sheet doesn't outlast a reload, for now, unless you keep its link.
- Opening a link isn't adding to a sheet, so you aren't asked before that sheet goes, until you add to it.
- No wild mother comes while a sheet shows the ink that it gave itself, and that's part of its story. They come again from the story's end, once it's washed or opened from a link, and after a change that's made before it was inked.
- The story is in the part of a link after the #, and anything there that can't be read counts as a damaged link.

**Proved.** These rules hold of the sheet and its story, as long as the program doesn't crash or hang. The proofs begin once a request has reached the sheet (the `Exhibit` in the code). That a click, a key or a stroke sends the right request, and that the page shows the result, is only tested.
- **Each bit is eaten at most once.** An eaten bit stays with its gallery, whatever happens next, live or replayed. It only comes back when the slider, Undo or Redo shows another moment, or an empty sheet replaces the whole one. A bite or a chamber changes only the uneaten bark under it, and every gallery is credited with exactly as many bits as it holds.
- **A wall always remains.** At least two uneaten bits stand between any two galleries. That goes for a mother and her own eggs too, which she seals off as real ones do.
- **A larva turns toward the most room that it senses.** It has seven ways to turn. A way is *open* if its bite would hold some fresh bark, and nothing that's hard, another's or part of another's wall. Each bite goes along an open way, and no other open way has more room. In a tick, which is a sixtieth of a second, its gallery gains at most one bite or chamber, and nothing else ever adds to it.
  - The room along a way is a weighted sum of 13 feelers, the same on the left as on the right. If every feeler on one side finds more bark than its twin, a turn to that side has more room than the same turn to the other.
  - The bark's fibers nudge a larva's head between bites, by less than its gentlest turn, so it always ends up turned to the side that it chose. That leaves out a larva that has gone round 1,500 times.
  - The proof takes the feelers' readings as given. That each is the unbroken bark along its own line is only tested, and so is where each way's bite lies.
- **Only the crowded end early.** A larva is crowded out only if it has no open way and hasn't eaten its fill. Every bit of its tunnel counts as food. A well-fed one that's cornered gets a chamber, though that may be no wider than its tunnel.
- **A chamber comes only after a full meal.** No gallery has a chamber until its tunnel has eaten the required amount, and no larva becomes a pupa or a beetle without having eaten all that its species needs.
- **A gallery's shape is just what it has eaten.** Its round bites and chamber cover exactly the bits that it holds, and are only ever added to. The picture is drawn from those discs, and that part is only tested.
- **A knot is never eaten,** and is only put where all of it is on uneaten bark.
- **A mother skips no part of her route.** As she bores, she takes its points in order, and is only done with one when she's beside it. Her route is your stroke after it's been simplified, and it's only tested that the two are alike. So is that she heads for each point, and that beside means within five bits.
- **A short stroke isn't the end of a nursery.** A mother who has bored all of a finished stroke has an egg, is blocked or sets out on her own shape. Time never sends her on if she has laid, is blocked, is still being led or has set out once already. That letting go finishes a stroke, and that she then bores her shape and lays along it, is only tested.
- **Your sheet stays.** Time never inks, washes or replaces a sheet once you've added a tunnel or a knot, washed it, magnified it, or used its slider, Undo, Redo or Copy link, or if it was opened from a link. Only Fresh sheet replaces it. Nor does time replace a sheet that you've inked yourself, or while a field note is open. That Ink does ink it, and that Look opens a note, is only tested.
- **You get your turn.** Beginning a tunnel or adding a knot starts a wait, which nothing that you do shortens, except going to another moment. No wild mother sets out until it's over, or while they're switched off. That the wait lasts 45 seconds, and that the switch does turn them off and on, is only tested.
- **A moment of a story is always the same.** It has the same sheet and creatures whether you reach it live, by the slider, by replay, or by Undo or Redo. So the rules above hold along every story. That a link gives back the story that it was made from is only tested.
- **Going back and looking around lose nothing of a story.** The slider shows the moment that you ask for, and leaves the story as it was, apart from letting go of a stroke that you're holding. Looking, zooming, inking, washing, copying a link and a refused tunnel or knot leave the story and its moment alone.
- **A change keeps its past.** It ends the story at that moment, and keeps all that was done until then. Drawing, letting go and the passing of time only add to a story. That what's added is what you did is only tested.
- **Undo returns to the story and the moment just before the latest change** that hasn't been undone, and Redo to those that Undo left, until another change is made. What Redo brings back of a stroke that was held is only tested.

**Only tested:**
- What the feelers find and where each way's bite lies, against plain trigonometry. All seven ways get taken, a tie goes to the straighter and then to the left, and tunnels bend away from siblings and knots.
- Eggs are evenly spaced on both sides, and tunnels widen with age.
- Every larva hatches and comes to an end. A lone one on open bark is never crowded out, and takes a wide chamber as soon as it's full. Every chamber takes in the end of its tunnel.
- The only bits that can't be eaten are the knots and what lies beyond the sheet's edge.
- That wild mothers do come, and when a full sheet is inked and replaced.
- The exhibit agrees with a plain model of stories, strokes, Undo and Redo, on generated steps. A note stays on its own gallery or closes.
- Any story reads back from its link. A link is refused wherever it's cut, and whichever character is changed or lost. All that's proved of links is that decoding one never crashes, and that the check on whether a point can be packed passes none that would need rounding.
- A link's length, for a sample talk and for generated hands that are slow, quick, jerky or trembling. The talk takes about 1,000 characters, and the worst story that was found, drawn over twelve hours, about 1,750. Links that were copied earlier open as they did.
- A simplified stroke's tunnel is within three bits of the one that every move gives, a straight stroke is as many steps long, and a shaky tap is exactly the same.
- The slider, its clock and marks, the census, the switch, the picture and a print follow the moment on show, and Undo and Redo follow their keys.
- No control covers the unmagnified sheet or is alone on a row, at some 70 window sizes, with and without a touch screen.
- No window mirrors or stretches the sheet. The keyboard can use every tool, and the browser asks before it leaves a visitor's sheet.
- The picture, from the discs on. Each disc is stamped once, the stamps cut out just the eaten bits, two galleries' discs never touch, and thin walls show in the woodcut. Page tests run a twin of the world, and look for each kind of creature where the twin says it is. They also read the census and the field notes.
- A saved print is the woodcut of the sheet on show, the right way round, even from a tall window or while magnified. A test decodes the saved file, and looks for bare tunnels, red chambers, and ink on thin walls and clear bark.
- No two galleries share a patch of bare paper, in prints of a full sheet and of two that are crammed with knots. For the screen, the woodcut's formula is tried on the thinnest wall, with any grain and pixels up to three bits wide. On the coarsest of those, a thin wall is gray.
- Every word of the heading has a contrast of at least 4.5 to 1, over a magnified woodcut, and over plain black or white in each layout.
- A link opens afresh whatever you last did in its tab, and choosing to stay loses nothing.
- A talk gives the same links if its GPU is lost after each step. A print ends in the right file or the message if the GPU crashes while it's being saved, and the next one works.

No rule is left to a check at run time.

It has only been run on Chromium's software GPU, so its frame rate on a real one hasn't been measured.

Jumps were timed by hand, in five-minute stories. Working out a moment takes under 0.1 s in a part of the story that's been shown. All five minutes at once, as after opening a link, take 1.1 s, or 1.6 s if the sheet is crammed with nurseries, and the slider spreads that over frames. The GPU then stamps the galleries afresh, which takes the software one up to 3.3 s more for a full sheet of wild nurseries, and longer for a crammed one. So a jump in under two seconds needs a real GPU, and hasn't been measured on one. The stills that make jumps quick take up to about 100 MB.

## The code
The program is all in site/src.
- **rules/** is the world, and needs no GPU. Start with sheet.stet, and then larva.stet and world.stet, which between them hold most of the claims. turns.stet is only for the proof of a whole tick.
- **picture/** draws it, starting from picture.stet. There are no image files.
- **story/** is a sheet's story. scene.stet is one moment, and decides when wild mothers come. story.stet is what was done and when, reel.stet goes to any moment of that, and link.stet writes it down. stroke.stet chooses which points of a stroke to keep, and moves.stet packs them for a link. telling.stet is only for proofs.
- **exhibit.stet** carries out a visitor's requests, **stage.stet** runs the frames, and **tools.stet** reads the pointer and the keys. The rest is the page.

The scripts in test/ drive the built page in Chromium, for what a Stet test can't do: choose to stay, read the heading's pixels, and crash a busy GPU. `stet test --scripts` runs them too, and needs Python 3.

The page uses Stet's look, icons, dialog, toasts, tooltips, shortcuts, gestures and zoom buttons. It leaves out `Zoomable` itself, which magnifies markup and takes every drag for panning: here a drag draws, and the shaders redraw the sheet sharply at each scale. Its shortcuts are just Undo and Redo, since the other keys only steer the sheet while it has the focus, and a stroke lasts as long as Shift is held. It leaves out extra/undo, where an Undo after a Redo goes back to wherever the slider had been moved, and not to just before the change. It leaves out widgets/range_slider, which has two thumbs.
