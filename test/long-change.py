#!/usr/bin/env python3
"""Watches the health check, and runs a call-out, through a change that runs for as long as one may,
on a single core."""

import concurrent.futures, time, urllib.error
from support.server import call, running, seed, set_center


def contact(id):
    """Without contact 1, room has to be made 2,000 times in 250 short chains. Each time, the languages of 3,000
    others are searched for a place for contact 2, who has none."""
    wanted, spoken = [f"y{n}" for n in range(29)], [f"z{n}" for n in range(29)]
    if id == 1:
        return ["en"], 250, None
    if id == 2:
        return wanted, 1, None
    if id <= 5:  # The only ones whom contact 2 understands,
        return ["mi"] + wanted, 999 if id < 5 else 997, None
    if id <= 3000:  # and those whom they call.
        return ["mi"] + spoken, 0, 3 + (id - 6) // 999
    return ["en"], int(id <= 4750), 1 if id <= 3250 else id - 250


def run_a_callout(pool):
    """It all ends while the long change is still running, and others are waiting behind that."""
    time.sleep(1)
    account = {"name": "Olga", "role": "duty_officer"}
    queued = [pool.submit(call, "POST", "/accounts", account) for _ in range(20)]
    time.sleep(0.5)
    path = f"/callouts/{call('POST', '/callouts', {'name': 'Warning'})['id']}"
    call("POST", path + "/reports", {"contact_id": 1, "state": "warned"})
    assert call("GET", path)["contacts"][0]["state"] == "warned"
    call("POST", path + "/close")
    assert not any(change.done() for change in queued)
    return queued


with running(STET_CORES="1", SQL_POOL="2"), concurrent.futures.ThreadPoolExecutor(21) as pool:
    seed("250 short chains are cut off, beside 3,000 contacts with 30 languages", contact)
    set_center(["en", "mi"], 4)
    before, began = call("GET", "/contacts"), time.monotonic()
    callout = pool.submit(run_a_callout, pool)
    try:
        call("DELETE", "/contacts/1")
        raise AssertionError("this tree no longer runs out of time, so the test needs a harder one")
    except urllib.error.HTTPError as failure:
        print(f"  {failure.read()} after {time.monotonic() - began:.1f} s")
        assert failure.code == 500 and time.monotonic() - began >= 20
    assert call("GET", "/contacts") == before
    assert len({change.result()["id"] for change in callout.result()}) == 20
