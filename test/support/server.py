"""Starts the built server, calls it, and fills its database."""

import contextlib, json, os, subprocess, threading, time, urllib.request

SIZE = 5000
TOKEN = "the-admin-token-for-this-script"


def call(method, path, body=None):
    request = urllib.request.Request(
        os.environ["URL"] + path,
        data=None if body is None else json.dumps(body).encode(),
        method=method,
        headers={"authorization": "Bearer " + TOKEN, "content-type": "application/json"},
    )
    began = time.monotonic()
    with urllib.request.urlopen(request, timeout=120) as reply:
        text = reply.read()
    print(f"  {method} {path}: {time.monotonic() - began:.2f} s, {len(text)} bytes", flush=True)
    return json.loads(text)


def wait_until_up():
    for _ in range(600):
        try:
            return urllib.request.urlopen(os.environ["URL"] + "/healthz").close()
        except OSError:
            time.sleep(0.1)
    raise SystemExit("the server didn't start")


def merge_away_all_but(villages):
    """The database lets a village lose its last contact only if it's merged away. This returns the SQL for that, so
    that a new tree can have its contacts in just these villages."""
    survivor, kept = min(villages), ",".join(map(str, villages))
    return [
        "begin;",
        f"insert into village select {survivor}, 'Survivor', id from district limit 1 on conflict do nothing;",
        f"update contact set village_id = {survivor} where village_id not in ({kept});",
        f"delete from village where id not in ({kept});",
        "commit;",
    ]


def seed(title, contact, name=lambda id: f"Name {id}", phones="{555}", village=lambda id: 1 + id % 2):
    """Replaces the tree with SIZE contacts whom the center doesn't call yet. Adding them one by one takes minutes.

    `contact` gives each id's languages, call limit and caller. They live in villages 1 and 2 by default."""
    print(title)
    ids = range(1, SIZE + 1)
    sql = merge_away_all_but({village(id) for id in ids})
    sql += ["begin;", "delete from contact;", "delete from village;", "delete from district;"]
    sql += ["update center set call_limit = 0;", "copy district from stdin;"]
    sql += [f"{id}\t{name(id)}" for id in ids] + ["\\.", "copy village from stdin;"]
    sql += [f"{id}\t{name(id)}\t1" for id in ids] + ["\\.", "copy contact from stdin;"]
    for id in ids:
        languages, limit, caller = contact(id)
        row = [id, name(id), phones, village(id), "{" + ",".join(languages) + "}", limit, "", caller or ""]
        sql.append("\t".join(str(cell) or "\\N" for cell in row))
    sql += ["\\.", "analyze contact;", "commit;"]
    command = ["psql", "-q", "-v", "ON_ERROR_STOP=1", os.environ["DATABASE_URL"]]
    subprocess.run(command, input="\n".join(sql).encode(), check=True, stdout=subprocess.DEVNULL)


def set_center(languages, call_limit):
    return call("PUT", "/center", {"languages": languages, "call_limit": call_limit})


def watch_health(stop, probes):
    while not stop.wait(0.05):
        began = time.monotonic()
        try:
            with urllib.request.urlopen(os.environ["URL"] + "/healthz", timeout=30) as reply:
                answer = reply.status
        except OSError as failure:
            answer = str(failure)
        probes.append((time.monotonic() - began, answer))


@contextlib.contextmanager
def running(**settings):
    """Runs the server, whose health check has to pass promptly whatever it's given to do."""
    server = subprocess.Popen([os.environ["PROGRAM"]], env={**os.environ, "ADMIN_TOKEN": TOKEN, **settings})
    stop, probes = threading.Event(), []
    monitor = threading.Thread(target=watch_health, args=(stop, probes))
    try:
        wait_until_up()
        monitor.start()
        try:
            yield
        finally:
            stop.set()
            monitor.join()
    finally:
        server.terminate()
        server.wait()

    slowest, answers = max(seconds for seconds, _ in probes), {answer for _, answer in probes}
    print(f"{len(probes)} health checks, of which the slowest took {slowest:.2f} s")
    assert answers == {200} and slowest < 5, (answers, slowest)
