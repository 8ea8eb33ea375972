#!/usr/bin/env python3
"""Runs the built server with 600,000 flagged samples waiting for North's mail, and sees that each
plant's mail goes within a minute while samples are being entered. It takes a few minutes:

    stet build && DATA=$(mktemp -d) PROGRAM=tmp/main kit/bin/with-database slow/backlog.py
"""
import contextlib, datetime, itertools, json, os, re, socket, subprocess, tempfile, threading, time
import urllib.request
from concurrent.futures import ThreadPoolExecutor

ADMIN = "an admin token for this script"
BACKLOG = 600_000
OTHERS = [f"other-{n}" for n in range(10)]
LONG_AGO = "2020-01-01T08:00:00Z"

# These are a day apart, so moving a plant from the first to the second brings its next morning.
ZONE, A_DAY_LATER = "Etc/GMT+12", "Etc/GMT-12"
opener = urllib.request.build_opener(urllib.request.ProxyHandler({}))


class Server:
    def __init__(self, port, schema, log):
        self.port, self.schema, self.log = port, schema, log

    def call(self, token, path, body=None):
        request = urllib.request.Request(
            f"http://127.0.0.1:{self.port}{path}",
            data=None if body is None else json.dumps(body).encode(),
            headers={"authorization": "Bearer " + token, "content-type": "application/json"},
        )
        reply = opener.open(request, timeout=60)
        assert reply.status == (200 if body is None else 201), (path, reply.status)
        return json.load(reply)

    def sql(self, statement):
        script = f"set search_path = {self.schema}; {statement}"
        subprocess.run(["psql", "-qX", os.environ["DATABASE_URL"], "-c", script], check=True)

    def add_plant(self, plant):
        """Returns its chemist's token."""
        self.call(ADMIN, "/plants", {"id": plant, "name": plant, "time_zone": ZONE})
        chemist = {"role": "chemist", "name": plant, "plant": plant, "email": plant + "@example.com"}
        added = self.call(ADMIN, "/accounts", chemist)
        return self.call(ADMIN, f"/accounts/{added['id']}/token", {})["token"]

    def enter(self, token, taken_at, is_flagged=True):
        reading = {"sodium_ug_l": 3_600 if is_flagged else 3_100, "phosphate_ug_l": 5_000, "ph": 9.4}
        sample = {"boiler": "B1", "taken_at": taken_at, "pressure_kpa": 12_000}
        return self.call(token, "/samples", sample | reading)["id"]

    def printed(self):
        with open(self.log) as log:
            return log.read()

    def totals(self, plant):
        found = re.findall(plant + r", [-\d]+: ([,\d]+) samples? out of band", self.printed())
        return [int(total.replace(",", "")) for total in found]


def wait_for(what, is_done, since=None):
    deadline = (since or time.monotonic()) + 60
    while not is_done():
        assert time.monotonic() < deadline, f"{what} took over a minute"
        time.sleep(0.2)


def is_listening(port):
    with socket.socket() as probe:
        return probe.connect_ex(("127.0.0.1", port)) == 0


@contextlib.contextmanager
def new_server(schema):
    with socket.create_server(("127.0.0.1", 0)) as free:
        port = free.getsockname()[1]
    url = os.environ["DATABASE_URL"]
    settings = {"ADMIN_TOKEN": ADMIN, "SMTP": "log", "MAIL_FROM": "records@example.com", "PORT": str(port)}
    env = os.environ | settings | {"DATABASE_URL": url + ("&" if "?" in url else "?") + "schema=" + schema}
    with tempfile.NamedTemporaryFile() as log:
        server = Server(port, schema, log.name)
        server.sql("create schema " + schema)
        process = subprocess.Popen([os.environ["PROGRAM"]], env=env, stdout=log, stderr=log)
        try:
            wait_for("starting", lambda: is_listening(port))
            yield server
        finally:
            process.terminate()
            process.wait()


@contextlib.contextmanager
def repeating(enter, callers, pause):
    """Fails unless every entry is accepted, and promptly."""
    stop = threading.Event()

    def repeat():
        slowest = 0
        while not stop.wait(pause):
            began = time.monotonic()
            enter()
            slowest = max(slowest, time.monotonic() - began)
        return slowest

    with ThreadPoolExecutor(callers) as pool:
        running = [pool.submit(repeat) for _ in range(callers)]
        try:
            time.sleep(3)
            yield
        finally:
            stop.set()
    slowest = max(each.result() for each in running)
    print(f"  the slowest entry took {slowest:.2f} s")
    assert slowest < 10


def check_morning(name, entering, callers=1, pause=1):
    print(name, flush=True)
    with new_server(name) as server:
        tokens = {plant: server.add_plant(plant) for plant in ["north", "south"] + OTHERS}
        server.sql("update plant set digest_due_at = now() + interval '1 day'")
        first = server.enter(tokens["north"], LONG_AGO)
        server.sql(f"""
            insert into sample select copied.*
            from sample, generate_series(1, {BACKLOG - 1}) n, jsonb_populate_record(sample, jsonb_build_object(
              'id', n, 'date', date - n % 3000, 'taken_at', taken_at - n % 3000 * interval '1 day')) copied
            where sample.id = {first}""")
        server.sql("analyze plant, sample")  # as Postgres soon would by itself

        now = datetime.datetime.now(datetime.timezone.utc)
        yesterday = (now - datetime.timedelta(days=1)).isoformat()
        norths, _ = [server.enter(tokens[plant], yesterday) for plant in ["north", "south"]]
        turns = itertools.cycle(entering)

        def enter():
            plant = next(turns)
            server.enter(tokens[plant], LONG_AGO, is_flagged=plant == "north")

        with repeating(enter, callers, pause):
            server.sql("update plant set digest_due_at = now()")
            due = time.monotonic()
            for plant in ["south", "north"]:
                wait_for(f"{plant}'s mail", lambda: server.totals(plant), since=due)
                print(f"  {plant}'s mail went after {time.monotonic() - due:.0f} s", flush=True)

        [total] = server.totals("north")
        assert server.totals("south") == [1]
        assert total >= BACKLOG + 1 if "north" in entering else total == BACKLOG + 1
        printed = server.printed()
        assert printed.count("- Sample ") == 1_000 + 1 and f"- Sample {norths}," in printed
        assert f"leaves out {total - 1_000} more" in printed

        server.enter(tokens["north"], LONG_AGO)
        server.sql(f"update plant set time_zone = '{A_DAY_LATER}', digest_due_at = now()")
        wait_for("the next mail", lambda: len(server.totals("north")) == 2)
        flagged = server.call(tokens["north"], "/samples/count?filter=out_of_band")["count"]
        assert sum(server.totals("north")) == flagged


check_morning("others_enter", OTHERS)
check_morning("north_enters", ["north"])
check_morning("north_loads_at_full_speed", ["north"], callers=32, pause=0)
