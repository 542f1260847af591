#!/usr/bin/env python3
"""Runs call-outs on trees of the largest size, and checks what the built server shows against the rules."""

import collections, concurrent.futures, random, statistics, time
from support.server import SIZE, call, running, seed, set_center
from support.trees import seed_longest_records, seed_short_of_calls


def holder_of(caller):
    return 0 if caller == "center" else caller["contact"]


class CallOut:
    """Follows a call-out from the standing sheets and the replies to its reports and undos, as an officer would."""

    def __init__(self):
        self.standing = call("GET", "/call-sheets")
        self.callers = {
            each["id"]: holder_of(sheet["caller"]) for sheet in self.standing["sheets"] for each in sheet["calls"]
        }
        self.states, self.spenders = {}, {}
        self.path = f"/callouts/{call('POST', '/callouts', {'name': 'Warning'})['id']}"

    def report(self, id, state):
        reply = call("POST", self.path + "/reports", {"contact_id": id, "state": state})
        self.states[id] = state
        caller = self.callers.pop(id, None)
        if caller is not None and state != "no_answer":
            self.spenders[id] = caller
        return self.follow(reply)

    def undo(self, id):
        self.states.pop(id, None)
        self.spenders.pop(id, None)
        return self.follow(call("POST", self.path + "/undo", {"contact_id": id}))

    def follow(self, reply):
        for change in reply["reassigned"]:
            self.callers.pop(change["contact_id"], None)
            if change["to"] != "nobody":
                self.callers[change["contact_id"]] = holder_of(change["to"])
        return reply

    def check(self):
        view = call("GET", self.path)
        people = {0: call("GET", "/center"), **{each["id"]: each for each in view["contacts"]}}
        sheets = {holder_of(sheet["caller"]): [each["id"] for each in sheet["calls"]] for sheet in view["sheets"]}
        assert {id: holder for holder, ids in sheets.items() for id in ids} == self.callers
        spent = collections.Counter(self.spenders.values())
        for holder, ids in sheets.items():
            caller = people[holder]
            assert self.states.get(holder) in (None, "warned") and not any(id in self.states for id in ids)
            assert spent[holder] + len(ids) <= caller["call_limit"]
            assert all(set(caller["languages"]) & set(people[id]["languages"]) for id in ids)

        order = [0] + [id for id, state in self.states.items() if state != "no_answer"]
        rounds = dict.fromkeys(order, 0)
        for holder in order:
            for id in sheets.get(holder, []):
                rounds[id] = rounds[holder] + 1
                order.append(id)

        for each in view["contacts"]:
            assert each["state"] == self.states.get(each["id"], "waiting")
            assert each["rounds_left"] == rounds.get(each["id"])
        assert [each["id"] for each in view["gaps"]["contacts"]] == [id for id in people if id not in rounds]
        assert call("GET", "/call-sheets") == self.standing


def seconds(action):
    began = time.monotonic()
    action()
    return time.monotonic() - began


def reports_on_the_longest_records():
    seed_longest_records(calls_by_first=1000)
    CallOut().check()  # Everyone is on the gap list.
    set_center(["en"], 5)
    changes = [seconds(lambda: call("PATCH", f"/contacts/{id}", {"call_limit": 0})) for id in range(10, 17)]

    callout = CallOut()
    reports = [seconds(lambda: callout.report(id, "no_answer")) for id in range(20, 27)]
    assert statistics.median(reports) < 3 * statistics.median(changes), (reports, changes)
    assert len(callout.report(1, "stopped")["reassigned"]) > 900
    callout.check()

    undos = [seconds(lambda: callout.undo(id)) for id in range(20, 27)]
    assert statistics.median(undos) < 3 * statistics.median(reports), (undos, reports)
    assert callout.undo(1)["reassigned"] == [{"contact_id": 1, "from": "nobody", "to": "center"}]
    callout.check()


def reports_while_calls_are_short():
    rng = random.Random(1)
    seed_short_of_calls(rng)
    set_center(["l0", "l1"], 5)
    callout = CallOut()
    callout.report(1, "no_answer")
    for id in rng.sample(range(2, SIZE), 60):
        callout.report(id, rng.choice(["warned", "stopped", "no_answer"]))
    callout.check()
    callout.report(1, "warned")
    callout.check()
    for id in list(callout.states)[:20]:
        callout.undo(id)
    callout.check()


def one_long_chain():
    seed("One long chain", lambda id: (["en"], 1, id - 1))
    set_center(["en"], 1)
    callout = CallOut()
    assert callout.report(1, "no_answer")["cut_off"] == []
    assert len(callout.report(2, "stopped")["cut_off"]) == SIZE - 2
    callout.check()
    assert callout.report(1, "warned")["reassigned"] == [{"contact_id": 3, "from": "nobody", "to": {"contact": 1}}]
    callout.check()

    path, ids = callout.path, range(100, 140)
    with concurrent.futures.ThreadPoolExecutor(len(ids)) as pool:
        list(pool.map(lambda id: call("POST", path + "/reports", {"contact_id": id, "state": "warned"}), ids))
    assert [each["id"] for each in call("GET", path)["contacts"] if each["state"] == "warned"] == [1, *ids]

    # The last of the chain rings its head, so their last caller is at the end of their own branch.
    callout = CallOut()
    for id, state in [(1, "stopped"), (SIZE, "warned")]:
        callout.report(id, state)
    assert callout.undo(SIZE) == {"reassigned": [], "cut_off": list(range(2, SIZE + 1)), "sheets": []}
    callout.check()
    callout.undo(1)
    callout.check()
    assert call("GET", callout.path)["gaps"]["contacts"] == []


def thousands_of_ties():
    """Three contacts make all the calls. The first half share two villages, and the rest have one each."""
    seed(
        "Half are their village's only contact",
        lambda id: (["en"], 800 if id <= 3 else 0, None),
        village=lambda id: 1 + id % 2 if id <= SIZE // 2 else id,
    )
    set_center(["en"], 3)
    assert sum(each["rounds"] is not None for each in call("GET", "/villages")["items"]) == 2 + 2400

    # Contact 1 takes 800 calls with them, and the center's is free for one of those 800.
    callout = CallOut()
    assert len(callout.report(1, "no_answer")["cut_off"]) == 799
    callout.check()
    callout.undo(1)
    callout.check()
    assert sum(each["rounds_left"] is not None for each in call("GET", callout.path)["villages"]) == 2 + 2400


with running():
    reports_on_the_longest_records()
    reports_while_calls_are_short()
    thousands_of_ties()
    one_long_chain()
