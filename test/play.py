#!/usr/bin/env python3
"""Plays the built server over real sockets, and checks it against a solver written separately."""
import functools
import re
import time
from concurrent.futures import ThreadPoolExecutor

from client import Client, new_server

PICTURES = ["school", "seaside", "job", "dog", "house", "baby", "dance", "train"]
NAMES = ["ann", "bob", "cy", "di", "abcdefghijkl"]
WARNING = "\nThis show can't be won now, but you can play it out.\nSlots left"


@functools.cache
def shortest(stories):
    options = {story[0] for story in stories if story}
    shows = [(slide,) + shortest(after(stories, slide)) for slide in sorted(options)]
    return min(shows, key=len, default=())


def after(stories, slide):
    return tuple(story[1:] if story[:1] == (slide,) else story for story in stories)


def join(party, name):
    guest = Client(f"join {party} {name}", line_end="\r\n")
    guest.read_until(f"{name} has arrived")
    return guest


def table_rows(table):
    return [line.replace("|", "").split()[1:] for line in re.findall(r"^ +\d+ .*", table, re.M)]


def check_played(finale, stories, slides):
    table = finale.split("Your show")[1].split("The shortest show")[0]
    assert re.search(r"slide +\|(.*)", table)[1].split() == NAMES[: len(stories)], finale
    rows, rest = [], stories
    for slide in slides:
        rows.append([slide] + [slide if story[:1] == (slide,) else "." for story in rest])
        rest = after(rest, slide)
    assert table_rows(table) == rows, finale
    untold = [(name, ", ".join(story)) for name, story in zip(NAMES, rest) if story]
    assert re.findall(r"^  (\w+): (.*)", finale, re.M) == untold, finale


def check_comparison(finale, stories):
    rows = table_rows(finale.split("The shortest show")[1])
    assert len(rows) == len(shortest(stories)), finale
    for column, story in enumerate(stories, 1):
        assert all(row[column] in (row[0], ".") for row in rows), finale
        assert tuple(row[column] for row in rows if row[column] != ".") == story, finale


def check_warning(boards, stories, rest, slots, shown, was_warned):
    told = tuple(story[: len(story) - len(left)] for story, left in zip(stories, rest))
    spare = shown + slots - len(shortest(stories))
    [is_warned] = {WARNING in board for board in boards}
    if is_warned:
        assert len(shortest(rest)) > slots, boards
    else:
        assert not was_warned and max(map(len, rest)) <= slots, boards
        assert shown - len(shortest(told)) <= spare, boards
    return is_warned


def play(guests, level, is_perfect):
    """Plays the shortest show, or else has each guest show their own next memory."""
    guests[0].send(f"start {level}")
    boards = [guest.read_until("Slots left") for guest in guests]
    stories = tuple(tuple(re.search(r"\(you\)(.*)", board)[1].split()) for board in boards)
    slots = int(re.search(r"Slots left: (\d+)", boards[0])[1])
    assert len(shortest(stories)) <= slots < sum(map(len, stories))

    rest, slides, is_warned = stories, [], False
    while slots > 0 and any(rest):
        is_warned = check_warning(boards, stories, rest, slots, len(slides), is_warned)
        [turn] = [i for i, board in enumerate(boards) if "Your turn" in board]
        slide = shortest(rest)[0] if is_perfect else rest[turn][0]
        guests[turn].send(f"show {slide}")
        slides.append(slide)
        rest, slots = after(rest, slide), slots - 1
        boards = [guest.read_until("Slots left", "Type start") for guest in guests]
        if slots > 0 and any(rest):
            for board, own in zip(boards, rest):
                assert board.count("  ?") == sum(map(len, rest)) - len(own), board

    for finale in boards:
        assert ("OUT OF SLOTS" if any(rest) else "YOU WIN") in finale, finale
        check_played(finale, stories, slides)
        assert "can't be won" not in finale, finale
        check_comparison(finale, stories)
    assert not (is_perfect and any(rest))
    return stories


def run_party(number):
    guests = [join(f"party{number}", name) for name in NAMES[: 2 + number % 4]]
    levels = ["easy", "normal", "hard"]
    return [play(guests, level, is_perfect) for level in levels for is_perfect in [True, False]]


def computer_choice(stories, rest, hinted, seat):
    """Each hint was given before the first slide, so it revealed the start of a story."""
    runs = tuple(
        left if other == seat else story[len(story) - len(left) : hinted[other]]
        for other, (story, left) in enumerate(zip(stories, rest))
    )
    choices = [picture for picture in PICTURES if any(run[:1] == (picture,) for run in runs)]
    return min(choices, key=lambda picture: (len(shortest(after(runs, picture))), picture == rest[seat][0]))


def play_alone(ann, guests, asked):
    """ann shows her own memories. The finale then has the stories to check the computers by."""
    ann.send("start easy")
    ann.read_until("Slots left")
    for seat in asked:
        ann.send(f"ask {NAMES[seat]}" if seat else "hint")
    ann.send("look")
    for _ in range(len(asked) + 1):
        text = ann.read_until("Slots left")

    shown = []
    while "Type start" not in text:
        assert text.endswith("Your turn: show PICTURE\n") and text.count("(computer)") == guests - 1, text
        cards = re.search(r"\(you\)(.*)", text)[1].split()
        ann.send(f"show {next(card for card in cards if card[0] != '[')}")
        text = ann.read_until("Slots left", "Type start")
        shown += re.findall(r"^(\w+) shows (\w+):", text, re.M)

    columns = list(zip(*table_rows(text.split("The shortest show")[1])))[1:]
    stories = tuple(tuple(cell for cell in column if cell != ".") for column in columns)
    check_played(text, stories, [slide for _, slide in shown])
    hinted = [3 * asked.count(seat) for seat in range(guests)]
    rest, turn = stories, -1
    for name, slide in shown:
        turn = next(seat % guests for seat in range(turn + 1, turn + 1 + guests) if rest[seat % guests])
        assert name == NAMES[turn], text
        assert turn == 0 or slide == computer_choice(stories, rest, hinted, turn), text
        rest = after(rest, slide)


def run_lone_guest(guests):
    ann = join(f"alone{guests}", "ann")
    for name in NAMES[1:guests]:
        ann.send(f"invite {name}")
        ann.read_until("Type start")
    for asked in [[], list(range(guests)), [0, 0, 1, 1, 2][:guests]] * 5:
        play_alone(ann, guests, asked)


def shut_down(server):
    server.terminate()
    assert server.wait(10) == 0


# A party of five has the server to itself each time, so the same seeds would give the same deals.
with new_server() as server:
    deals = run_party(3)
    shut_down(server)
with new_server() as server:
    deals += run_party(3)
    began = time.monotonic()
    with ThreadPoolExecutor(40) as pool:
        deals += sum(pool.map(run_party, range(4, 44)), [])
    print(f"40 parties played 240 shows in {time.monotonic() - began:.1f} s")
    for guests in range(2, 6):
        run_lone_guest(guests)
    shut_down(server)

# Two guests have few enough deals that one could, very rarely, come up twice by chance.
larger = [stories for stories in deals if len(stories) > 2]
assert len(set(larger)) == len(larger), "a deal was repeated"
