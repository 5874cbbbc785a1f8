# Under the Bark
A sheet of bark lies on the forest floor, inside up. Mother beetles bore into it and lay eggs along both sides of their tunnels. Hundreds of larvae eat outward, widening as they grow and bending away from each other and from knots. The crowded ones end early. The well-fed ones hollow a round chamber, turn into beetles and fly off.

    stet run     # serves it at http://127.0.0.1:8080, for a browser that has WebGPU
    stet prove   # proves the claims
    stet test    # takes some minutes, since its GPU is drawn in software

## What you can do
- **Elm, Ash, Spruce:** drag to draw a mother's tunnel, or tap and she bores her species' own shape. She stops where she can't get past something.
- **Knot:** tap to put a knot in the larvae's way.
- **Look:** point at a gallery to read its story, and to see what its larva senses.
- **Ink** rolls the sheet into a woodcut, with its chambers in red. **Save a print** downloads that as a PNG.
- Scroll or pinch to zoom, pause or hurry time, or peel a **fresh sheet**.

Wild mothers fly in by themselves, unless you switch them off, and none sets out for 45 seconds after you begin a tunnel. Left alone, the sheet fills up in a few minutes, is inked, and gives way to the next. A sheet that you've drawn on stays until you put it aside or reload the page. An address such as `?sheet=7` always opens the same sheet.

The three species are loosely modeled on real ones, and their numbers were chosen by eye.

## The rules
The sheet is a grid of 1360 by 800 *bits* of bark. A *gallery* is all that one larva has eaten, or all that the mothers of one nursery have.

**Proved**, for calls that return:
- **Each bit is eaten at most once.** A bite or a chamber changes only the uneaten bark under it, and a new knot never replaces an eaten bit. Every gallery is credited with exactly as many bits as it holds.
- **A wall always remains.** At least two uneaten bits stand between any two galleries. That goes for a mother and her own eggs too, which she seals off as real ones do.
- **A larva turns toward the most room that it senses.** It has seven ways to turn. Each bite goes along an open way that no other open way beats for room, and it finds no way only if none is open. How it measures room, and tells which ways are open, is only tested.
- **A chamber comes only after a full meal.** No gallery has a chamber until its tunnel has eaten the required amount, and no larva becomes a pupa or a beetle without having eaten all that its species needs.

**Only tested:**
- Eggs are evenly spaced on both sides, tunnels widen with age, and they bend away from siblings and knots. Between bites, the bark's fibers also nudge a larva's head a little.
- Every larva comes to an end, and every well-fed one gets a chamber. A cornered one's may be no wider than its tunnel.
- The bits that can't be eaten are the knots and what lies beyond the sheet's edge.
- The picture. It's drawn from each bite's disc and not from the grid, so a test checks that two galleries' discs never touch. Page tests run a twin of the world, and look for each kind of creature where the twin says it is. They also read the census and the field notes. Of a saved print, they check only its name, its width and that it isn't blank.

It has only been run on Chromium's software GPU, so its frame rate on a real one hasn't been measured.

## The code
It's all in site/src.
- **rules/** is the world, and needs no GPU. Start with sheet.stet, which holds most of the claims, and then larva.stet and world.stet.
- **picture/** draws it, starting from picture.stet. There are no image files.
- **exhibit.stet** decides when wild mothers come, **stage.stet** runs the frames, and **tools.stet** reads the pointer. The rest is the page.

The page uses Stet's look, icons, dialog, toasts, tooltips, gestures and zoom buttons. It leaves out `Zoomable` itself, which magnifies markup and takes every drag for panning: here a drag draws, and the shaders redraw the sheet sharply at each scale. It has no keyboard shortcuts, so it leaves out widgets/shortcuts.
