#!/usr/bin/env python3
"""Watches the health check through a change that runs for as long as one may, on a single core."""

import time, urllib.error
from support.server import call, running, seed, set_center


def contact(id):
    """Without contact 1, each of 500 branches needs room made for it. None can be for the chain."""
    group, n = divmod(id - 3, 500)
    if id == 1:
        return ["en", "mi"], 500, None
    if id == 2:
        return ["en", "sm"], 0, None
    if group == 0:  # A branch's head,
        return ["mi", f"a{n}"], 1, 1
    if group == 1:  # the one whom they call,
        return [f"a{n}", f"b{n}"], 0, id - 500
    if group == 2:  # the only other caller whom that one understands,
        return ["en", f"b{n}"], 1, None
    if group == 3:  # and the contact who has to move.
        return ["en"], 0, id - 500
    return ["sm"] + [f"x{n}" for n in range(29)], 2, id - 1 if id > 2003 else None


with running(STET_CORES="1", SQL_POOL="2"):
    seed("500 branches are cut off, beside a long chain on the gap list", contact)
    set_center(["en"], 1000)
    before, began = call("GET", "/contacts"), time.monotonic()
    try:
        call("DELETE", "/contacts/1")
        raise AssertionError("this tree no longer runs out of time, so the test needs a harder one")
    except urllib.error.HTTPError as failure:
        print(f"  {failure.read()} after {time.monotonic() - began:.1f} s")
        assert failure.code == 500 and time.monotonic() - began >= 20
    assert call("GET", "/contacts") == before
