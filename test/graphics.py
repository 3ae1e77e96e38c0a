#!/usr/bin/env python3
"""At whatever point of a game the browser restarts its graphics, every canvas comes back by itself."""
import time
from support.chromium import crescent, open_browser, wait_until


def charts(browser):
    return browser.picture(".charts")


def spray(browser):
    browser.click("Broad nozzle")
    browser.sweep(crescent)


def finish(browser):
    browser.click("Finish")


def await_score(browser):
    wait_until(lambda: browser.texts(".verdict"), "the pour didn't end")


def next_leg(browser):
    browser.click("Next leg")


def at_rest(browser):
    time.sleep(1)
    return charts(browser)


steps = [spray, finish, await_score, next_leg]

# What the screen shows after each number of steps when nothing goes wrong. A pour has no one look.
with open_browser() as browser:
    browser.visit("/?voyage=1")
    pictures = [at_rest(browser)]
    for step in steps:
        step(browser)
        pictures.append(None if step is finish else at_rest(browser))

# The graphics go after `before` steps, and the rest up to `until` are taken without waiting for them.
for before, until in [(0, 0), (1, 1), (1, 3), (2, 3), (3, 3), (3, 4)]:
    print(f"The graphics restart after {before} steps of {until}")
    with open_browser() as browser:
        browser.visit("/?voyage=1")
        for step in steps[:before]:
            step(browser)
        time.sleep(0.5)
        browser.run('addEventListener("contextlost", () => window.wasLost = true, true)')
        browser.send("Browser.crashGpuProcess")
        wait_until(lambda: browser.run("window.wasLost"), "no canvas was lost, so this tests nothing")
        for step in steps[before:until]:
            step(browser)
        wait_until(lambda: charts(browser) == pictures[until], "the charts aren't as they were", 10)

        if until == 1:
            browser.click("Undo")
            assert browser.run("document.querySelector('[aria-label=\"Wash it all away\"]').disabled")
        if until >= 3:
            assert browser.texts(".tally") == ["100 points"]
            assert browser.run("JSON.parse(localStorage.logbook).entries.length") == 1
