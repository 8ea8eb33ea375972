#!/usr/bin/env python3
"""Runs the built server with 600,000 flagged samples waiting for North's mail, and sees that each
plant's mail goes within a minute while samples are being entered. It takes a few minutes:

    stet build && DATA=$(mktemp -d) PROGRAM=tmp/main kit/bin/with-database slow/backlog.py
"""
import contextlib, datetime, itertools, re, threading, time
from concurrent.futures import ThreadPoolExecutor
from servers import new_server, wait_for

BACKLOG = 600_000
OTHERS = [f"other-{n}" for n in range(10)]
LONG_AGO = "2020-01-01T08:00:00Z"

# These are a day apart, so moving a plant from the first to the second brings its next morning.
ZONE, A_DAY_LATER = "Etc/GMT+12", "Etc/GMT-12"


def totals(server, plant):
    found = re.findall(plant + r", [-\d]+: ([,\d]+) samples? out of band", server.printed())
    return [int(total.replace(",", "")) for total in found]


@contextlib.contextmanager
def repeating(enter, callers, pause):
    """Fails unless every entry is accepted, and promptly."""
    stop = threading.Event()

    def repeat():
        slowest = 0
        while not stop.wait(pause):
            began = time.monotonic()
            enter()
            slowest = max(slowest, time.monotonic() - began)
        return slowest

    with ThreadPoolExecutor(callers) as pool:
        running = [pool.submit(repeat) for _ in range(callers)]
        try:
            time.sleep(3)
            yield
        finally:
            stop.set()
    slowest = max(each.result() for each in running)
    print(f"  the slowest entry took {slowest:.2f} s")
    assert slowest < 10


def check_morning(name, entering, callers=1, pause=1):
    print(name, flush=True)
    with new_server(name) as server:
        tokens = {plant: server.add_plant(plant, ZONE) for plant in ["north", "south"] + OTHERS}
        server.sql("update plant set digest_due_at = now() + interval '1 day'")
        first = server.enter(tokens["north"], LONG_AGO)
        server.sql(f"""
            insert into sample select copied.*
            from sample, generate_series(1, {BACKLOG - 1}) n, jsonb_populate_record(sample, jsonb_build_object(
              'id', n, 'date', date - n % 3000, 'taken_at', taken_at - n % 3000 * interval '1 day')) copied
            where sample.id = {first}""")
        server.sql("analyze plant, sample")  # as Postgres soon would by itself

        now = datetime.datetime.now(datetime.timezone.utc)
        yesterday = (now - datetime.timedelta(days=1)).isoformat()
        norths, _ = [server.enter(tokens[plant], yesterday) for plant in ["north", "south"]]
        turns = itertools.cycle(entering)

        def enter():
            plant = next(turns)
            server.enter(tokens[plant], LONG_AGO, is_flagged=plant == "north")

        with repeating(enter, callers, pause):
            server.sql("update plant set digest_due_at = now()")
            due = time.monotonic()
            for plant in ["south", "north"]:
                wait_for(f"{plant}'s mail", lambda: totals(server, plant), since=due)
                print(f"  {plant}'s mail went after {time.monotonic() - due:.0f} s", flush=True)

        [total] = totals(server, "north")
        assert totals(server, "south") == [1]
        assert total >= BACKLOG + 1 if "north" in entering else total == BACKLOG + 1
        printed = server.printed()
        assert printed.count("- Sample ") == 1_000 + 1 and f"- Sample {norths}," in printed
        assert f"leaves out {total - 1_000} more" in printed

        server.enter(tokens["north"], LONG_AGO)
        server.sql(f"update plant set time_zone = '{A_DAY_LATER}', digest_due_at = now()")
        wait_for("the next mail", lambda: len(totals(server, "north")) == 2)
        flagged = server.call(tokens["north"], "/samples/count?filter=out_of_band")["count"]
        assert sum(totals(server, "north")) == flagged


check_morning("others_enter", OTHERS)
check_morning("north_enters", ["north"])
check_morning("north_loads_at_full_speed", ["north"], callers=32, pause=0)
