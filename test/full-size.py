#!/usr/bin/env python3
"""Runs the built server on trees of the largest size, and checks its answers against the spec."""

import collections, concurrent.futures, json, random, urllib.error
from support.server import SIZE, call, running, seed, set_center
from support.trees import seed_longest_records, seed_short_of_calls

HALF = SIZE // 2


def check(gap_count=None):
    """Runs the tree from its call sheets, as the callers would, and compares the rounds and gaps."""
    contacts = {each["id"]: each for each in call("GET", "/contacts")["items"]}
    center = call("GET", "/center")
    sheets = collections.defaultdict(list)
    for sheet in call("GET", "/call-sheets")["sheets"]:
        holder = 0 if sheet["caller"] == "center" else sheet["caller"]["contact"]
        sheets[holder] = [each["id"] for each in sheet["calls"]]

    rounds, order, villages = {0: 0}, [0], {}
    for holder in order:
        caller = contacts.get(holder, center)
        assert len(sheets[holder]) <= caller["call_limit"]
        for id in sheets[holder]:
            assert id not in rounds and set(caller["languages"]) & set(contacts[id]["languages"])
            rounds[id] = rounds[holder] + 1
            villages.setdefault(contacts[id]["village_id"], rounds[id])
            order.append(id)

    gaps = [each["id"] for each in call("GET", "/gaps")["contacts"]]
    assert gaps == [id for id in contacts if id not in rounds]
    assert gap_count is None or len(gaps) == gap_count, len(gaps)
    assert all(each["round"] == rounds.get(id) for id, each in contacts.items())
    assert all(each["rounds"] == villages.get(each["id"]) for each in call("GET", "/villages")["items"])


def edits_of_the_longest_records():
    seed_longest_records()
    assert len(set_center(["en"], 5)["reassigned"]) == SIZE
    assert len(call("DELETE", "/contacts/1")["reassigned"]) == 3
    call("POST", "/contacts/3/merge", {"into": 100})
    call("POST", "/districts/1/merge", {"into": 2})
    with concurrent.futures.ThreadPoolExecutor(8) as pool:
        outcomes = list(pool.map(lambda id: call("DELETE", f"/contacts/{id}"), range(10, 18)))
    assert len({outcome["revision"] for outcome in outcomes}) == 8
    call("GET", "/call-sheets?since=0")
    assert call("POST", "/villages/1/merge", {"into": 2})["reassigned"] == []
    assert call("POST", "/villages/2/merge", {"into": 3})["reassigned"] == []
    check(gap_count=0)


def most_languages():
    def contact(id):
        return [f"{id}-{n}" for n in range(29)] + ["en"], 3, None

    seed("The center has as many languages as a request can hold", contact)
    set_center([f"{n:03x}" for n in range(4096)] + [f"{n:04x}" for n in range(4500)] + ["en"], 1000)
    call("DELETE", "/contacts/1")
    check(gap_count=0)


def one_long_chain():
    seed("One long chain, split by a transfer", lambda id: (["en"], 1, None))
    set_center(["en"], 1)
    call("PATCH", "/contacts/1", {"call_limit": 2})
    call("POST", "/villages/2/transfer", {"district_id": 2})
    check(gap_count=0)

    seed("One long chain, split by a merge of villages", lambda id: (["en"], 1, None))
    set_center(["en"], 1)
    call("PATCH", "/contacts/1", {"call_limit": 2})
    call("POST", "/villages/3/transfer", {"district_id": 2})
    assert call("POST", "/villages/2/merge", {"into": 3})["reassigned"] != []
    check(gap_count=0)
    call("POST", "/villages/3/merge", {"into": 1})


def room_for_many():
    def contact(id):  # Those who speak both languages have no call free for the Māori speakers.
        if id <= 1500:
            return ["en", "mi"], 2, id - 1
        if id <= 3000:
            return ["en"], 0, id - 1500
        return (["mi"], 0, None) if id <= 4500 else (["en"], 4, None)

    seed("Room has to be made 1,500 times", contact)
    set_center(["en"], 5)
    check(gap_count=0)


def stuck_behind_a_chain():
    def contact(id):  # The only free call is at the chain's end, in the wrong language.
        if id <= HALF:
            return ["en", "mi"] if id < HALF else ["en"], 1, id - 1
        return ["mi"], 0, None

    seed("Half can't be reached", contact)
    set_center(["en"], 1)
    check(gap_count=HALF)


def entered_from_below():
    def contact(id):  # Each odd contact heads a pair, and only the other speaks English.
        return ([f"l{id}"], 1, None) if id % 2 else (["en", f"l{id - 1}"], 3, id - 1)

    seed("Every branch has to be split", contact)
    set_center(["en"], 5)
    check(gap_count=0)


def busiest_caller_leaves():
    seed_short_of_calls(random.Random(1))
    set_center(["l0", "l1"], 5)
    call("DELETE", "/contacts/1")
    check()


def merge_busy_caller(duplicate, survivor):
    """The survivor can't make all the duplicate's calls, so the merge has to wait until they're given up."""
    path, before = f"/contacts/{duplicate}/merge", call("GET", "/contacts")
    try:
        call("POST", path, {"into": survivor})
        raise AssertionError("the merge was accepted")
    except urllib.error.HTTPError as refusal:
        assert refusal.code == 409 and json.load(refusal)["code"] == "would_cut_off"
    assert call("GET", "/contacts") == before
    call("PATCH", f"/contacts/{duplicate}", {"call_limit": 0})
    assert call("POST", path, {"into": survivor})["cut_off"] == []


def drawn_shortages():
    """Each edit cuts off hundreds of branches at once, and has to be mended within the time limit."""
    rng = random.Random(2)
    for language_count, most_spoken in [(2000, 30), (400, 6), (30, 3)]:
        seed_short_of_calls(rng, language_count, most_spoken, [0, 0, 0, 0, 0, rng.randint(1, 2), 3])
        set_center(["l0", "l1"], 300)
        set_center(["l0", "l1"], rng.randint(1, 10))
        call("PATCH", "/contacts/1", {"languages": [f"l{rng.randint(0, 9)}"]})
        merge_busy_caller(1, rng.randint(2, SIZE))
        check()


with running():
    edits_of_the_longest_records()
    most_languages()
    one_long_chain()
    room_for_many()
    stuck_behind_a_chain()
    entered_from_below()
    busiest_caller_leaves()
    drawn_shortages()
