#!/usr/bin/env python3
"""Breaks chains that are thousands of calls long. Each repair has to be saved within five seconds."""

import random, time
from support.server import SIZE, call, running, seed, set_center


def promptly(method, path, body=None):
    began = time.monotonic()
    reply = call(method, path, body)
    assert time.monotonic() - began < 5
    return reply


def start_callout():
    return f"/callouts/{call('POST', '/callouts', {'name': 'Warning'})['id']}"


def one_chain_with_no_call_to_spare():
    seed("One chain, with no call to spare", lambda id: (["en"], int(id < SIZE), id - 1))
    set_center(["en"], 1)
    path = start_callout()
    promptly("POST", path + "/reports", {"contact_id": 1000, "state": "stopped"})
    view = call("GET", path)
    assert view["contacts"][999]["state"] == "stopped"
    assert [each["id"] for each in view["gaps"]["contacts"]] == [SIZE]

    reply = promptly("PATCH", "/contacts/1000", {"call_limit": 0})
    assert reply["cut_off"] == [SIZE] and len(reply["reassigned"]) == 3


def drawn_chains(rng, kind, languages, has_dead_ends=False):
    """Contact 1 heads some chains, and has the center's only call. Nobody else has one to spare, but with
    `has_dead_ends` some have one that only their neighbors could use. Otherwise everyone shares a language."""
    count = rng.choice([1, 2, 3, 20, 100])

    def contact(id):
        if id == 1:
            return ["en", "mi", "sm"], count, None
        step, limit, caller = (id - 2) // count, int(id + count <= SIZE), max(id - count, 1)
        if has_dead_ends:
            return [f"n{id}", f"n{id + count}"] + ["en"] * (step % 3 == 0), limit + (step % 3 == 1), caller
        return languages(), limit, caller

    seed(f"{count} chains, in {kind}", contact)
    set_center(["en", "mi", "sm"], 1)
    middle = rng.randint(2, SIZE // 2)
    for id, state, calls_lost in [(middle, "stopped", 1), (1, "no_answer", count - 1)]:
        path = start_callout()
        reply = promptly("POST", path + "/reports", {"contact_id": id, "state": state})
        assert has_dead_ends or len(reply["cut_off"]) == calls_lost
        promptly("POST", path + "/undo", {"contact_id": id})
        assert call("GET", path)["gaps"]["contacts"] == []

    reply = promptly("PATCH", f"/contacts/{middle}", {"call_limit": 0})
    assert has_dead_ends or len(reply["cut_off"]) == 1
    reply = promptly("DELETE", "/contacts/1")
    assert has_dead_ends or len(reply["cut_off"]) == count - 1


with running():
    rng = random.Random(1)
    for _ in range(2):
        drawn_chains(rng, "one language", lambda: ["en"])
        drawn_chains(rng, "30 languages", lambda: [f"x{n}" for n in range(29)] + ["en"])
        drawn_chains(rng, "two of three languages", lambda: rng.sample(["en", "mi", "sm"], 2))
        drawn_chains(rng, "languages that only neighbors share", None, has_dead_ends=True)
    one_chain_with_no_call_to_spare()
