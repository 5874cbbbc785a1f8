#!/usr/bin/env python3
"""A print ends in the file or the message if the GPU crashes meanwhile, and the next one works.
A Stet test's tab only loses its GPU once that has finished its work."""
import time

from chromium import open_tab


def failures(tab):
    return "".join(tab.texts(".toasts")).count("The print couldn't be saved.")


def has_gpu(tab):
    """The slider only moves while there's a GPU, and this leaves it at the story's end."""
    clocks = []
    for key in ["Home", "End"]:
        tab.evaluate("document.querySelector('[aria-label=Timeline]').focus()")
        tab.call("Input.dispatchKeyEvent", type="keyDown", key=key)
        clocks += tab.texts(".clock")
    return clocks[0] != clocks[1]


def save_print(tab, crash_after=None):
    """Returns the file, or None for the message."""
    tab.wait_until("there's a GPU", lambda: has_gpu(tab))
    tab.evaluate("document.querySelectorAll('.toasts button').forEach(it => it.click())")
    tab.wait_until("the messages have gone", lambda: not failures(tab))
    tab.click("Save a print")
    if crash_after is not None:
        time.sleep(crash_after)
        tab.call("Browser.crashGpuProcess")
    tab.wait_until("there's a file or a message", lambda: tab.downloads or failures(tab))
    return tab.downloads.pop() if tab.downloads else None


with open_tab() as tab:
    tab.resize(1376, 952, pixel_ratio=0.1)
    tab.visit("/?sheet=1")
    tab.wait_until("the sheet is playing", lambda: tab.texts(".clock") > ["0:23"])
    tab.click("Pause")
    tab.click_at(1108, 506)  # This is the bit (1100, 450).
    tab.wait_until("there's a tunnel", lambda: tab.texts(".marks span"))
    woodcut = save_print(tab)
    assert len(woodcut) > 1_000_000  # A blank picture would be far smaller.

    for seconds in [0, 0.25, 0.5, 1]:
        assert save_print(tab, crash_after=seconds) in [woodcut, None]
        assert save_print(tab) == woodcut

    # No press is dropped because another is still being saved.
    for _ in range(2):
        tab.click("Save a print")
    tab.wait_until("there are two files", lambda: tab.downloads == [woodcut, woodcut])
