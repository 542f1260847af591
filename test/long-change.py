#!/usr/bin/env python3
"""Watches the health check, and runs a call-out, through a change that runs for as long as one may,
on a single core."""

import concurrent.futures, time, urllib.error
from support.server import call, running, seed, set_center


def contact(id):
    """Without contact 1, each of 500 branches needs room made for it. None can be for the chain."""
    group, n = divmod(id - 3, 500)
    if id == 1:
        return ["en", "mi"], 500, None
    if id == 2:
        return ["en", "sm"], 0, None
    if group == 0:  # A branch's head,
        return ["mi", f"a{n}"], 1, 1
    if group == 1:  # the one whom they call,
        return [f"a{n}", f"b{n}"], 0, id - 500
    if group == 2:  # the only other caller whom that one understands,
        return ["en", f"b{n}"], 1, None
    if group == 3:  # and the contact who has to move.
        return ["en"], 0, id - 500
    return ["sm"] + [f"x{n}" for n in range(29)], 2, id - 1 if id > 2003 else None


def run_a_callout(pool):
    """It all ends while the long change is still running, and others are waiting behind that."""
    time.sleep(1)
    account = {"name": "Olga", "role": "duty_officer"}
    queued = [pool.submit(call, "POST", "/accounts", account) for _ in range(20)]
    time.sleep(0.5)
    path = f"/callouts/{call('POST', '/callouts', {'name': 'Warning'})['id']}"
    call("POST", path + "/reports", {"contact_id": 1, "state": "warned"})
    assert call("GET", path)["contacts"][0]["state"] == "warned"
    call("POST", path + "/close")
    assert not any(change.done() for change in queued)
    return queued


with running(STET_CORES="1", SQL_POOL="2"), concurrent.futures.ThreadPoolExecutor(21) as pool:
    seed("500 branches are cut off, beside a long chain on the gap list", contact)
    set_center(["en"], 1000)
    before, began = call("GET", "/contacts"), time.monotonic()
    callout = pool.submit(run_a_callout, pool)
    try:
        call("DELETE", "/contacts/1")
        raise AssertionError("this tree no longer runs out of time, so the test needs a harder one")
    except urllib.error.HTTPError as failure:
        print(f"  {failure.read()} after {time.monotonic() - began:.1f} s")
        assert failure.code == 500 and time.monotonic() - began >= 20
    assert call("GET", "/contacts") == before
    assert len({change.result()["id"] for change in callout.result()}) == 20
