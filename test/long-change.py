#!/usr/bin/env python3
"""Watches the health check, and runs a call-out, through a change that runs for as long as one may,
on a single core."""

import concurrent.futures, time, urllib.error
from support.server import call, running, seed, set_center


RARE = [f"y{n}" for n in range(900)]


def contact(id):
    """Without contact 1, room has to be made 3,500 times in 500 short chains. Each time, the center's callees are
    searched for a place in each of the rare languages, and none of them can move."""
    if id == 1:
        return ["en"], 500, None
    if id <= 31:
        return RARE[id - 2 :: 30], 1, None
    if id <= 1000:
        return ["mi"] + [f"z{n}" for n in range(29)], 0, None
    return ["en"], int(id <= 4500), 1 if id <= 1500 else id - 500


def run_a_callout(pool):
    """It all ends while the long change is still running, and others are waiting behind that."""
    time.sleep(1)
    account = {"name": "Olga", "role": "duty_officer"}
    queued = [pool.submit(call, "POST", "/accounts", account) for _ in range(20)]
    time.sleep(0.5)
    path = f"/callouts/{call('POST', '/callouts', {'name': 'Warning'})['id']}"
    call("POST", path + "/reports", {"contact_id": 1, "state": "warned"})
    assert call("GET", path)["contacts"][0]["state"] == "warned"
    call("POST", path + "/close")
    assert not any(change.done() for change in queued)
    return queued


with running(STET_CORES="1", SQL_POOL="2"), concurrent.futures.ThreadPoolExecutor(21) as pool:
    seed("500 short chains are cut off, while the center has 900 languages that it can't use", contact)
    set_center(["en", "mi"], 970)
    set_center(["en", "mi"] + RARE, 970)
    before, began = call("GET", "/contacts"), time.monotonic()
    callout = pool.submit(run_a_callout, pool)
    try:
        call("DELETE", "/contacts/1")
        raise AssertionError("this tree no longer runs out of time, so the test needs a harder one")
    except urllib.error.HTTPError as failure:
        print(f"  {failure.read()} after {time.monotonic() - began:.1f} s")
        assert failure.code == 500 and time.monotonic() - began >= 20
    assert call("GET", "/contacts") == before
    assert len({change.result()["id"] for change in callout.result()}) == 20
