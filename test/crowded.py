#!/usr/bin/env python3
"""However a logbook is damaged and however little room is left, a game that fits is saved, and each
damaged text is either kept whole or said not to be."""
import itertools, json
from support.chromium import open_browser
from support.logbooks import cut_short, expect_logbook, logbook, open_with, play, with_bad_entry

game_size = 1300
sound = logbook(1)

# Each is a damaged text, and how many entries and voyages can still be read from it.
damages = [
    (cut_short(sound), 0, 0),
    (with_bad_entry(sound), 5, 1),
    (sound.replace('"struck_out":[]', '"struck_out":[0]'), 6, 1),
]

# A copy of the text can't fit, fits only until the first game or the second is added, or has room.
rooms = [2 * game_size + 100, len(sound) + 100, len(sound) + game_size + 100, 4 * len(sound)]


def leave_room(browser, room):
    browser.run(f"""{{
        let size = 0
        for (let step = 1 << 23; step; step >>= 1) {{
            try {{ localStorage.filler = "x".repeat(size + step); size += step }} catch {{}}
        }}
        localStorage.filler = "x".repeat(size - {room})
    }}""")


def clear(browser):
    browser.send("Page.navigate", url="about:blank")
    browser.send("Storage.clearDataForOrigin", origin=browser.origin, storageTypes="all")


def play_twice(browser, texts, entries, voyages, has_files=True):
    is_kept = play(browser, 3, texts)
    is_kept = play(browser, 2, texts if is_kept else []) and is_kept
    assert is_kept or not has_files, "the old text was thrown away, though there was room"
    expect_logbook(browser, entries + 2, voyages)


with open_browser() as browser:
    for (text, entries, voyages), room in itertools.product(damages, rooms):
        print(f"{entries} entries can be read, and there's room for {room} characters")
        open_with(browser, text)
        leave_room(browser, room)
        play_twice(browser, [text], entries, voyages)
        clear(browser)

    # What was set aside after earlier damage neither stops a save nor is lost to later damage.
    earlier = {"logbook.unread": cut_short(logbook(2)), "logbook.replaced": with_bad_entry(logbook(2))}
    for room in [0, 10 * len(sound)]:
        open_with(browser, with_bad_entry(sound))
        browser.run(f"Object.assign(localStorage, {json.dumps(earlier)}); 0")
        leave_room(browser, room)
        play_twice(browser, [with_bad_entry(sound), *earlier.values()], 5, 1)
        clear(browser)

for (text, entries, voyages), room in zip(damages, rooms):
    with open_browser() as browser:
        browser.send("Storage.overrideQuotaForOrigin", origin=browser.origin, quotaSize=1)
        open_with(browser, text)
        leave_room(browser, room)
        play_twice(browser, [text], entries, voyages, has_files=False)
