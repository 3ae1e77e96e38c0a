#!/usr/bin/env python3
"""A game that was finished two seconds before the browser is killed is there afterwards."""
import time
from support.chromium import crescent, open_browser, ring, wait_until
from support.logbooks import play


def crash(browser, address):
    time.sleep(2)
    browser.kill()
    browser.start()
    browser.visit(address)


with open_browser() as browser:
    browser.visit("/?voyage=1")
    play(browser, "Broad nozzle", crescent)

    # Chromium writes the first save to disk after five seconds, and puts off the next for a minute.
    time.sleep(6)
    browser.click("Next leg")
    play(browser, "Medium nozzle", ring)
    crash(browser, "/?voyage=1")
    wait_until(
        lambda: browser.texts(".bearing, .tally") == ["Voyage 1 Leg 3 of 6", "196 points"],
        "leg 2 was forgotten", seconds=10)

    # The device is slow to read its files, so the game is finished before it has.
    with browser.reading_files_in(seconds=2):
        browser.visit("/?chart=2&shape=ring")
    play(browser, "Medium nozzle", ring)
    wait_until(lambda: browser.texts(".verdict"), "there was no score")
    assert browser.texts(".practice"), "chart 2 got another first try"

    browser.visit("/?chart=10&shape=ring")
    play(browser, "Medium nozzle", ring)
    crash(browser, "/")
    browser.click("Logbook")
    wait_until(
        lambda: browser.texts("tbody td:nth-child(7)") == ["+23.6%", "+1.8%", "0.0%"],
        "a game is missing from the logbook", seconds=10)

with open_browser() as browser:
    browser.send("Storage.overrideQuotaForOrigin", origin=browser.origin, quotaSize=1)
    browser.visit("/?chart=2&shape=ring")
    play(browser, "Medium nozzle", ring)
    wait_until(
        lambda: "a crash could still undo" in browser.texts("body")[0],
        "there was no room for a spare copy, and the page didn't say so")
