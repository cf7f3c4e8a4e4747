#!/usr/bin/env python3
"""On a phone, a tap presses the button that was under the finger."""
import sys
import time
import traceback
from concurrent.futures import ThreadPoolExecutor
from pathlib import Path

sys.dont_write_bytecode = True
from phone import open_phone

OTTOLINE, PIP, COLONEL, DOT = range(4)


def sample_party(authors, first_name, stage="guessed"):
    """The sample case's first few guests, with notes by these authors that are all at this stage."""
    names = {"ottoline": first_name, "pip": "Pip", "colonel": "The Colonel", "dot": "Aunt Dot"}
    guests = [
        {"name": name}
        | {kind: Path(f"site/src/sample/{file}_{kind}.txt").read_text() for kind in ["signed", "unsigned"]}
        for file, name in names.items()
    ]
    notes = [{"author": author, "stage": stage} for author in authors]
    return {"guests": guests[: len(notes)], "notes": notes}


def unmask(phone, letters):
    phone.tap("Confessions")
    for letter in letters:
        phone.tap(f"Unmask note {letter}")
        time.sleep(1)


def forgery_opens_after_unmasking(width, height, first_name):
    party = sample_party([OTTOLINE, PIP, DOT, COLONEL], first_name)
    with open_phone(width, height, party) as phone:
        unmask(phone, "ABCD")
        phone.tap("Try a forgery")
        assert phone.texts("h2") == ["Can you frame someone?"]
        saved = phone.saved_party()
        assert saved["round"] == 1 and saved["guests"] == party["guests"]


def the_chosen_note_is_added():
    party = sample_party([OTTOLINE, PIP, COLONEL, DOT], "Lady Ottoline Morrell")
    with open_phone(390, 844, party) as phone:
        unmask(phone, "BCDA")
        phone.tap("Add to Aunt Dot's signed writing")
        assert phone.texts(".added") == ["This note was added to Aunt Dot's signed writing."]
        phone.tap("Suspects")
        assert phone.texts(".suspect .size")[COLONEL] == "392 words"


def a_round_is_played_by_touch(width, height, name):
    """Every tap lands, and the page is never wider than the phone, which is what lets it shift."""
    party = sample_party([OTTOLINE, PIP], name, "open")
    steps = [
        f"Edit {name}", "Cancel", "Open the case", "Bring in the notes", f"{name}'s ballot", "Hand it in",
        name, "Run the print", "Close it and run", "Next note", "Run the print", "Hear the confessions",
        "Unmask note A", "Unmask note B", f"Add to {name}'s signed writing",
        "Try a forgery", name, "Confessions", "Next round", f"Write {name}'s note", "Cancel",
    ]
    with open_phone(width, height, party) as phone:
        for step in steps:
            phone.tap(step)
            phone.wait_for_animations()
            assert phone.widest() == width, f"after {step!r}, the page was {phone.widest()} wide"


def passes(case, *arguments):
    try:
        case(*arguments)
        return True
    except AssertionError:
        print(f"{case.__name__}{arguments} failed:\n{traceback.format_exc(-1)}")
        return False


CASES = [
    (a_round_is_played_by_touch, 320, 568, "W" * 24),
    (a_round_is_played_by_touch, 412, 915, "Lady Ottoline Morrell"),
    (forgery_opens_after_unmasking, 375, 667, "Lady Ottoline"),
    (forgery_opens_after_unmasking, 320, 568, "W" * 24),
    (the_chosen_note_is_added,),
]

with ThreadPoolExecutor(2) as pool:
    sys.exit(0 if all(list(pool.map(lambda case: passes(*case), CASES))) else 1)
