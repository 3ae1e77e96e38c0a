#!/usr/bin/env python3
"""Large logbooks, sound and damaged, in the room that a real browser gives them."""
import json
from support.chromium import open_browser, ring, wait_until

commissions = ["crescent", "ring", "three_islets", "serpent", "spectacles", "twins", "two_atolls",
               "compass_rose"]
score = {"model_area": 2000, "built_area": 2100}
sketch = "M" + " ".join(["102 38"] * 180) + "Z"


def logbook(voyage_count):
    """As the page saves it, with voyages from 101 on. Each takes about 16,500 characters."""
    numbers = range(101, 101 + voyage_count)
    entries = [
        {"chart": chart, "commission": commissions[(chart - 1) % 8], "score": score, "coast": 600,
         "lagoons": 0, "sketch": sketch}
        for number in numbers for chart in range(6 * number - 5, 6 * number + 1)]
    legs = [{"score": score, "is_practice": False, "sketch": sketch}] * 6
    voyages = [{"number": number, "legs": legs} for number in numbers]
    book = {"entries": entries, "struck_out": [], "voyages": voyages}
    return json.dumps(book, separators=(",", ":"))


def cut_short(text):
    return text[:-2]


def with_bad_entry(text):
    """It's chart 602's."""
    return text.replace('"ring"', '"zzz"', 1)


def open_with(browser, text):
    browser.visit("/")
    browser.run(f"localStorage.logbook = {json.dumps(text)}")


def play(browser, chart):
    """Finishes a Ring, and returns all that the page then says."""
    browser.visit(f"/?chart={chart}&shape=ring")
    browser.sweep(ring)
    browser.click("Finish")
    browser.click("Skip to the count")
    browser.wait_for_files()
    return browser.texts("body")[0]


def expect_logbook(browser, entries, voyages, is_damaged=False):
    browser.visit("/")
    browser.click("Logbook")
    shown = browser.texts(".logbook")[0]
    assert (f"Of {entries} commission" if entries else "Nothing is logged") in shown, shown[:200]
    assert ("is damaged" in shown) == is_damaged, shown[:200]
    if voyages > 10:
        assert f"of {voyages}" in browser.texts(".voyages")[0], browser.texts(".voyages")
    else:
        assert len(browser.texts(".voyages tbody tr")) == voyages


def expect_saved(said):
    assert "couldn't be saved" not in said, "the game wasn't saved"
    assert "no copy" not in said, "the damaged logbook wasn't kept"


with open_browser() as browser:
    old = cut_short(logbook(200))
    open_with(browser, old)
    expect_logbook(browser, 0, 0, is_damaged=True)
    expect_saved(play(browser, 3))
    expect_logbook(browser, 1, 0)
    assert browser.has_stored(old), "the old text wasn't set aside"
    expect_saved(play(browser, 2))
    expect_logbook(browser, 2, 0)

for count in [200, 10]:
    with open_browser() as browser:
        old = with_bad_entry(logbook(count))
        open_with(browser, old)
        expect_logbook(browser, 6 * count - 1, count, is_damaged=True)
        expect_saved(play(browser, 3))
        expect_logbook(browser, 6 * count, count)
        assert browser.has_stored(old), "the old text wasn't set aside"
        assert "This was practice" in play(browser, 602)

with open_browser() as browser:
    open_with(browser, logbook(250))
    expect_logbook(browser, 1500, 250)
    expect_saved(play(browser, 3))
    expect_logbook(browser, 1501, 250)
    browser.click("Strike out no. 1501")
    browser.click("Strike it out")
    expect_logbook(browser, 1500, 250)
