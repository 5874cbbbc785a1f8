#!/usr/bin/env python3
"""Choosing to stay loses nothing, and the link opens the next time, however it's gone to.
A Stet test's tab always agrees to leave."""
from chromium import TALK_LINK, open_tab

with open_tab() as tab:
    tab.resize(1376, 952, pixel_ratio=0.1)
    tab.open(TALK_LINK, "0:20 of 1:00")
    for how in ["typed", "link", "auto_bookmark"]:
        tab.click("Knot")
        tab.click_at(1108, 506)  # This is the bit (1100, 450).
        tab.wait_for_clock("0:20 of 0:20")

        tab.agrees_to_leave, tab.times_asked = False, 0
        for times in [1, 2]:
            tab.visit(TALK_LINK, how)
            tab.wait_until("the browser asks", lambda: tab.times_asked == times)
            assert tab.texts(".clock") == ["0:20 of 0:20"] and len(tab.texts(".marks span")) == 2

        tab.click("Undo")
        tab.wait_for_clock("0:20 of 1:00")
        tab.click("Redo")
        tab.wait_for_clock("0:20 of 0:20")

        tab.agrees_to_leave = True
        tab.open(TALK_LINK, "0:20 of 1:00", how)
        assert tab.times_asked == 3 and len(tab.texts(".marks span")) == 1
        assert tab.texts(".census dd") == ["0", "27", "9", "0", "0"]
        assert tab.texts("[aria-label=Undo]:disabled") and tab.texts("[aria-label=Pause][aria-pressed=true]")
