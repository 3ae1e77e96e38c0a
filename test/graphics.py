#!/usr/bin/env python3
"""Both charts come back by themselves when the browser restarts its graphics."""
import time
from support.chromium import crescent, open_browser, wait_until


def charts(browser):
    return browser.picture(".charts")


def restart_graphics(browser):
    browser.run("""addEventListener("contextrestored", () => window.isRestored = true, true)
        window.isRestored = false""")
    browser.send("Browser.crashGpuProcess")
    wait_until(lambda: browser.run("isRestored"), "no canvas was lost, so this tests nothing")


def expect_charts(browser, picture):
    wait_until(lambda: charts(browser) == picture, "the charts aren't as they were", seconds=10)


with open_browser() as browser:
    browser.visit("/?voyage=1")
    browser.click("Broad nozzle")
    browser.sweep(crescent)
    time.sleep(1)
    before = charts(browser)
    restart_graphics(browser)
    expect_charts(browser, before)
    browser.click("Undo")
    assert browser.run("document.querySelector('[aria-label=\"Wash it all away\"]').disabled")
