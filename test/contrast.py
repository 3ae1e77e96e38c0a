#!/usr/bin/env python3
"""What the screen shows in high contrast, where the browser takes away the page's backgrounds."""
import itertools, json
from support.chromium import open_browser
from support.logbooks import open_with

# A gold, a silver and a bronze seal, in that order.
scores = [{"model_area": 2000, "built_area": area} for area in [2000, 2100, 2200]]
book = {"entries": [
    {"chart": 21 + i, "commission": commission, "score": scores[i], "coast": 600, "lagoons": 0}
    for i, commission in enumerate(["crescent", "ring", "three_islets"])]}
legs = [{"score": score, "is_practice": False, "sketch": ""} for score in scores]
book["voyages"] = [{"number": 1, "legs": legs}, {"number": 2, "legs": legs * 2}]


def pixels(browser, selector):
    """The red, green and blue of each pixel that the screen shows in an element's box."""
    values = browser.run(f"""(async () => {{
        const png = Uint8Array.from(atob("{browser.picture(selector)}"), byte => byte.charCodeAt())
        const image = await createImageBitmap(new Blob([png]))
        const pen = new OffscreenCanvas(image.width, image.height).getContext("2d")
        pen.drawImage(image, 0, 0)
        return [...pen.getImageData(0, 0, image.width, image.height).data]
    }})()""")
    return [values[at:at + 3] for at in range(0, len(values), 4)]


def count_unlike(these, those):
    return sum(max(abs(a - b) for a, b in zip(this, that)) > 60 for this, that in zip(these, those))


def ink(browser, selector):
    """How many pixels look different when an element is hidden."""
    style = f"document.querySelector({json.dumps(selector)}).style"
    shown = pixels(browser, selector)
    browser.run(f"{style}.visibility = 'hidden'")
    hidden = pixels(browser, selector)
    browser.run(f"{style}.visibility = ''")
    return count_unlike(shown, hidden)


def expect_unlike(browser, selectors):
    for one, other in itertools.combinations(selectors, 2):
        unlike = count_unlike(pixels(browser, one), pixels(browser, other))
        assert unlike >= 20, f"{one} looks like {other}"


def expect_every_mark(browser):
    """An element that has a size but nothing in it is there to be seen, wherever it is."""
    marks = browser.run("""[...document.querySelectorAll("main :is(span, div, i):empty")]
        .filter(mark => mark.offsetWidth > 2 && mark.offsetHeight > 2)
        .map((mark, i) => [mark.dataset.mark = i, mark.parentElement.outerHTML.slice(0, 80)])""")
    assert marks
    for number, place in marks:
        assert ink(browser, f'[data-mark="{number}"]') > 20, f"a mark is blank in {place}"


def set_contrast(browser, scheme):
    browser.send("Emulation.setEmulatedMedia", features=[
        {"name": "forced-colors", "value": "active"},
        {"name": "prefers-color-scheme", "value": scheme},
        {"name": "prefers-reduced-motion", "value": "reduce"}])


nozzles = ["Fine nozzle", "Medium nozzle", "Broad nozzle"]
seals = [".earned.seal-gold", ".earned.seal-silver", ".earned.seal-bronze"]

with open_browser() as browser:
    open_with(browser, json.dumps(book))
    for scheme in ["dark", "light"]:
        set_contrast(browser, scheme)
        browser.visit("/?chart=3&shape=twins")
        for chosen in nozzles:
            browser.click(chosen)
            fine, medium, broad = [ink(browser, f'[aria-label="{name}"] > *') for name in nozzles]
            assert 20 < fine < medium < broad, f"the dots have {fine}, {medium} and {broad} pixels"
        expect_unlike(browser, seals)

        # The same goes for a seal on the chosen commission, and on a voyage's route.
        for address in ["/?chart=3&shape=crescent", "/?chart=3&shape=ring", "/?voyage=1"]:
            browser.visit(address)
            expect_unlike(browser, seals)
            expect_every_mark(browser)

        browser.visit("/?voyage=2")
        expect_every_mark(browser)
