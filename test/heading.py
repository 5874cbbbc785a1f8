#!/usr/bin/env python3
"""Every word of the heading has a contrast of 4.5 to 1 with all that's behind it.
A Stet test's tab can only read a canvas's own pixels."""
from chromium import open_tab

FULL_LINK = "/#story=AQECAOBd4F02V4i7"

# Gives each text in the heading, with its color, its opacity and the colors of a screenshot there.
READ_WORDS = """async png => {
  const picture = await createImageBitmap(new Blob([Uint8Array.from(atob(png), it => it.charCodeAt())]));
  const pen = new OffscreenCanvas(picture.width, picture.height).getContext("2d", { willReadFrequently: true });
  pen.drawImage(picture, 0, 0);
  return [...document.querySelectorAll(".heading :not(:has(*))")].map(words => {
    const range = new Range();
    range.selectNodeContents(words);
    const { x, y, width, height } = range.getBoundingClientRect();
    const behind = pen.getImageData(...[x, y, width, height].map(it => it * devicePixelRatio));
    const { color, opacity } = getComputedStyle(words);
    return [words.textContent, color.match(/\\d+/g).map(Number), +opacity, [...new Set(new Uint32Array(behind.data.buffer))]];
  });
}"""

# The page counts a frame as a quarter of a second at most.
WAIT_FOR_ROLLER = """(async () => {
  const next = () => new Promise(requestAnimationFrame);
  for (let rolled = 0, last = await next(); rolled < 2600; ) {
    const now = await next();
    rolled += Math.min(now - last, 250);
    last = now;
  }
})()"""


def luminance(color):
    linear = [c / 3294.6 if c <= 10 else ((c / 255 + 0.055) / 1.055) ** 2.4 for c in color]
    return 0.2126 * linear[0] + 0.7152 * linear[1] + 0.0722 * linear[2]


def next_frames(tab):
    tab.evaluate("new Promise(done => requestAnimationFrame(() => requestAnimationFrame(done)))")


def expect_readable(tab, where):
    next_frames(tab)
    png = tab.call("Page.captureScreenshot")["data"]

    # On a phone, the title gives way to the hint about keys.
    shown = [words for words in tab.evaluate(f"({READ_WORDS})({png!r})") if words[2] > 0]
    assert len(shown) >= 16
    for text, color, opacity, pixels in shown:
        for pixel in pixels:
            behind = pixel.to_bytes(4, "little")[:3]
            ink = [c * opacity + b * (1 - opacity) for c, b in zip(color, behind, strict=True)]
            darker, lighter = sorted([luminance(ink), luminance(behind)])
            contrast = (lighter + 0.05) / (darker + 0.05)
            assert contrast >= 4.5, f"{text!r} has a contrast of {contrast:.1f} at {where}"


def set_style(tab, selector, name, value):
    tab.evaluate(f"document.querySelectorAll({selector!r}).forEach(it => it.style.{name} = {value!r})")


with open_tab() as tab:
    tab.resize(360, 640, pixel_ratio=0.1)
    tab.open(FULL_LINK, "3:20 of 3:20")
    tab.click("Ink")
    tab.evaluate(WAIT_FOR_ROLLER)
    set_style(tab, ".heading > *", "visibility", "hidden")

    tab.evaluate("document.querySelector('canvas').focus()")
    for width, height, presses in [(360, 640, 2), (1376, 952, 1)]:
        tab.resize(width, height, pixel_ratio=0.5)
        expect_readable(tab, f"{width} by {height}")
        assert tab.texts("[aria-label='Zoom out']:is(:disabled, [aria-disabled=true])")
        for _ in range(presses):
            tab.call("Input.dispatchKeyEvent", type="keyDown", key="+")
        expect_readable(tab, f"{width} by {height}, magnified")
        assert not tab.texts("[aria-label='Zoom out']:is(:disabled, [aria-disabled=true])")

    # No sheet, zoom or roller can put anything worse under the heading than plain black or white.
    set_style(tab, "canvas", "display", "none")
    for is_inked in [True, False]:
        if not is_inked:
            tab.click("Wash")
            tab.wait_until("it's washed", lambda: not tab.texts(".inked"))
        for width, height in [(360, 640), (639, 640), (640, 360), (960, 500), (961, 500), (1376, 952)]:
            tab.resize(width, height)
            for color in ["black", "white"]:
                set_style(tab, "body", "background", color)
                expect_readable(tab, f"{width} by {height}, over {color}")
