#!/usr/bin/env python3
"""However a logbook is damaged and however little room is left, a game that fits is saved, and each
damaged text is either kept whole or said not to be."""
import itertools, json
from support.chromium import open_browser
from support.logbooks import (
    cut_short, expect_logbook, logbook, open_with, play_ring, with_bad_entry)

game_size = 1300
sound = logbook(1)

# Each is a damaged text, and how many entries and voyages can still be read from it.
damages = [
    (cut_short(sound), 0, 0),
    (with_bad_entry(sound), 5, 1),
    (sound.replace('"struck_out":[]', '"struck_out":[0]'), 6, 1),
]

# A copy of the text can't fit, fits only until the first game or the second is added, or has room.
rooms = [2 * game_size + 100, len(sound) + 100, len(sound) + game_size + 100, 4 * len(sound)]


def leave_room(browser, room):
    browser.run(f"""{{
        const used = Object.entries(localStorage).flat().join("").length + "filler".length
        localStorage.filler = "x".repeat(5 * 2 ** 20 - used - {room}); 0
    }}""")


def play_twice(damage, room, set_aside={}, has_files=True):
    text, entries, voyages = damage
    print(f"{entries} entries can be read, and there's room for {room} characters")
    with open_browser() as browser:
        if not has_files:
            browser.send("Storage.overrideQuotaForOrigin", origin=browser.origin, quotaSize=1)
        open_with(browser, text)
        browser.run(f"Object.assign(localStorage, {json.dumps(set_aside)}); 0")
        leave_room(browser, room)
        texts = [text, *set_aside.values()]
        is_kept = play_ring(browser, 3, texts)
        is_kept = play_ring(browser, 2, texts if is_kept else []) and is_kept
        assert is_kept or not has_files, "the old text was thrown away, though there was room"
        assert browser.run("JSON.parse(localStorage.logbook).entries.length") == entries + 2
        expect_logbook(browser, entries + 2, voyages)


for damage, room in itertools.product(damages, rooms):
    play_twice(damage, room)

for damage, room in zip(damages, rooms):
    play_twice(damage, room, has_files=False)

# What was set aside after earlier damage neither stops a save nor is lost to later damage.
earlier = {"logbook.unread": cut_short(logbook(2)), "logbook.replaced": with_bad_entry(logbook(2))}
for room in [0, 10 * len(sound)]:
    play_twice(damages[1], room, set_aside=earlier)
