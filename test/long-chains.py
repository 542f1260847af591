#!/usr/bin/env python3
"""Breaks chains that are thousands of calls long. Each repair has to be saved within five seconds."""

import time
from support.server import SIZE, call, running, seed, set_center


def promptly(method, path, body=None):
    began = time.monotonic()
    reply = call(method, path, body)
    assert time.monotonic() - began < 5
    return reply


def start_callout():
    return f"/callouts/{call('POST', '/callouts', {'name': 'Warning'})['id']}"


def one_chain_with_no_call_to_spare():
    seed("One chain, with no call to spare", lambda id: (["en"], int(id < SIZE), id - 1))
    set_center(["en"], 1)
    path = start_callout()
    promptly("POST", path + "/reports", {"contact_id": 1000, "state": "stopped"})
    view = call("GET", path)
    assert view["contacts"][999]["state"] == "stopped"
    assert [each["id"] for each in view["gaps"]["contacts"]] == [SIZE]

    reply = promptly("PATCH", "/contacts/1000", {"call_limit": 0})
    assert reply["cut_off"] == [SIZE] and len(reply["reassigned"]) == 3


with running():
    one_chain_with_no_call_to_spare()
