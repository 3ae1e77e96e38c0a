#!/usr/bin/env python3
"""Large logbooks, sound and damaged, in the room that a real browser gives them."""
from support.chromium import open_browser
from support.logbooks import (
    cut_short, expect_logbook, logbook, open_with, play_ring, with_bad_entry)

with open_browser() as browser:
    old = cut_short(logbook(200))
    open_with(browser, old)
    expect_logbook(browser, 0, 0, is_damaged=True)
    assert play_ring(browser, 3, [old])
    expect_logbook(browser, 1, 0)
    assert play_ring(browser, 2, [old])
    expect_logbook(browser, 2, 0)

for count in [200, 10]:
    with open_browser() as browser:
        old = with_bad_entry(logbook(count))
        open_with(browser, old)
        expect_logbook(browser, 6 * count - 1, count, is_damaged=True)
        assert play_ring(browser, 3, [old])
        expect_logbook(browser, 6 * count, count)
        assert play_ring(browser, 602, [old]) and browser.texts(".practice")

with open_browser() as browser:
    open_with(browser, logbook(250))
    expect_logbook(browser, 1500, 250)
    play_ring(browser, 3)
    expect_logbook(browser, 1501, 250)
    browser.click("Strike out no. 1501")
    browser.click("Strike it out")
    expect_logbook(browser, 1500, 250)
