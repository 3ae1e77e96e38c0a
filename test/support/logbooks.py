"""Saved logbooks, and steps with them, that the scripts share."""
import json
from .chromium import ring, wait_until

commissions = ["crescent", "ring", "three_islets", "serpent", "spectacles", "twins", "two_atolls",
               "compass_rose"]
score = {"model_area": 2000, "built_area": 2100}
sketch = "M" + " ".join(["102 38"] * 180) + "Z"


def logbook(voyage_count):
    """As the page saves it, with voyages from 101 on. Each takes about 16,500 characters."""
    numbers = range(101, 101 + voyage_count)
    entries = [
        {"chart": chart, "commission": commissions[(chart - 1) % 8], "score": score, "coast": 600,
         "lagoons": 0, "sketch": sketch}
        for number in numbers for chart in range(6 * number - 5, 6 * number + 1)]
    legs = [{"score": score, "is_practice": False, "sketch": sketch}] * 6
    voyages = [{"number": number, "legs": legs} for number in numbers]
    book = {"entries": entries, "struck_out": [], "voyages": voyages}
    return json.dumps(book, separators=(",", ":"))


def cut_short(text):
    return text[:-2]


def with_bad_entry(text):
    """It's chart 602's."""
    return text.replace('"ring"', '"zzz"', 1)


def open_with(browser, text):
    browser.visit("/")
    browser.run(f"localStorage.logbook = {json.dumps(text)}")


def play(browser, nozzle, path):
    browser.click(nozzle)
    browser.sweep(path)
    browser.click("Finish")


def play_ring(browser, chart, old_texts=()):
    """Finishes a Ring, which has to be saved. Returns whether the old texts are all still kept,
    since the page has to say so if they aren't."""
    browser.visit(f"/?chart={chart}&shape=ring")
    play(browser, "Medium nozzle", ring)
    browser.click("Skip to the count")
    says = lambda words: words in browser.texts("body")[0]
    is_kept = lambda: all(browser.has_stored(text) for text in old_texts)
    assert not says("couldn't be saved"), "the game wasn't saved"
    wait_until(lambda: is_kept() != says("no copy"), "the old text went without a word")
    return is_kept()


def expect_logbook(browser, entries, voyages, is_damaged=False):
    browser.visit("/")
    browser.click("Logbook")
    shown = browser.texts(".logbook")[0]
    assert (f"Of {entries:,} commission" if entries else "Nothing is logged") in shown, shown[:200]
    assert ("is damaged" in shown) == is_damaged, shown[:200]
    if voyages > 10:
        assert f"of {voyages}" in browser.texts(".voyages")[0], browser.texts(".voyages")
    else:
        assert len(browser.texts(".voyages tbody tr")) == voyages
