#!/usr/bin/env python3
"""The game goes on when the device is slow to read the spare copy, or never finishes reading it."""
import time
from support.chromium import crescent, open_browser, ring, wait_until
from support.logbooks import expect_logbook, play

with open_browser() as browser:
    browser.visit("/?voyage=1")
    play(browser, "Broad nozzle", crescent)
    time.sleep(2)
    browser.run("localStorage.removeItem('logbook')")

    # The sand is another crescent, so that its points would differ from the first try's.
    with browser.reading_files_in(seconds=5):
        browser.visit("/?voyage=1")
    browser.click("Medium nozzle")
    browser.sweep(crescent)
    assert not browser.texts(".warning"), "the spare was read too soon, so this tests nothing"
    wait_until(lambda: browser.texts(".warning"), "the spare's leg didn't come back")
    assert browser.texts(".warning")[0].startswith("This try is practice.")
    assert browser.texts(".bearing") == ["Voyage 1 Leg 1 of 6"] and len(browser.texts(".met")) == 4

    browser.click("Finish")
    browser.click("Skip to the count")
    assert browser.texts(".verdict h3") != ["Just as big!"]
    assert browser.texts(".earnings") == ["This was practice. The leg keeps the points that it had."]
    browser.click("Next leg")
    assert browser.texts(".bearing, .tally") == ["Voyage 1 Leg 2 of 6", "100 points"]

with open_browser() as browser:
    browser.visit("/?chart=2&shape=ring")
    play(browser, "Medium nozzle", ring)
    time.sleep(2)

    with browser.reading_files_in(seconds=3600):
        browser.visit("/?chart=3&shape=ring")
    play(browser, "Medium nozzle", ring)
    wait_until(lambda: browser.texts(".pouring"), "Finish went on waiting")
    waited = browser.run("performance.now()") / 1000
    assert 10 <= waited < 15, f"the pour began {waited:.1f} seconds after the opening"
    expect_logbook(browser, 2, 0)
