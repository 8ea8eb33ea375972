#!/usr/bin/env python3
"""Runs the built server. Chemists enter samples at the same time, and every answer is compared with
one that's worked out here in exact fractions. Then it sends the largest and oddest requests, sets
and removes tables of bands as samples are entered, and sees that entering a sample stays quick when
the table is huge."""
import contextlib, json, os, random, subprocess, time, urllib.error, urllib.parse, urllib.request
from concurrent.futures import ThreadPoolExecutor
from fractions import Fraction

ADMIN = "an admin token for this script"
PLANTS = ["north", "south", "east"]
SODIUM, PHOSPHATE = Fraction("22.990"), Fraction("94.971")
opener = urllib.request.build_opener(urllib.request.ProxyHandler({}))


def call(token, path, body=None, status=200, method=None, **query):
    request = urllib.request.Request(
        os.environ["URL"] + path + "?" + urllib.parse.urlencode(query),
        data=None if body is None else json.dumps(body, default=float).encode(),
        method=method,
        headers={"authorization": "Bearer " + token, "content-type": "application/json"},
    )
    try:
        reply = opener.open(request, timeout=60)
    except urllib.error.HTTPError as refusal:
        reply = refusal
    text = reply.read()
    if isinstance(status, dict):  # Each status that a race can end in, with its code.
        answer = json.loads(text or "{}", parse_float=Fraction)
        assert (reply.status, answer.get("code")) in status.items(), (path, reply.status, text)
        return answer
    assert reply.status == status, (path, str(query)[:200], reply.status, text[:300])
    return json.loads(text, parse_float=Fraction)


def wait_until_up():
    for _ in range(600):
        try:
            return call(ADMIN, "/plants")
        except OSError:
            time.sleep(0.1)
    raise SystemExit("the server didn't start")


def add_account(**fields):
    added = call(ADMIN, "/accounts", fields, 201)
    return call(ADMIN, f"/accounts/{added['id']}/token", {}, 201)["token"]


def near_a_limit(rng, brackets):
    bracket = rng.choice(brackets)
    band = bracket["band"]
    phosphate = rng.choice([94_971, rng.randint(1, 20_000), rng.randint(1, 10**9)])
    ratio = rng.choice([band["ratio_min"], band["ratio_max"]])
    ph = rng.choice([band["ph_min"], band["ph_max"]]) + Fraction(rng.randint(-1, 1), 100)
    return {
        "boiler": f"B{rng.randint(1, 4)}",
        "taken_at": f"2020-01-{rng.randint(1, 28):02}T08:00:00Z",
        "sodium_ug_l": max(0, int(ratio * phosphate / PHOSPHATE * SODIUM) + rng.randint(-1, 1)),
        "phosphate_ug_l": phosphate,
        "ph": float(ph),
        "pressure_kpa": max(0, bracket["from_kpa"] + rng.randint(-1, 1)),
    }


def level(value, lowest, highest):
    return "low" if value < lowest else "high" if value > highest else "within"


def exact_ratio(entry):
    return (entry["sodium_ug_l"] / SODIUM) / (entry["phosphate_ug_l"] / PHOSPHATE)


def judge(entry, brackets):
    band = [each["band"] for each in brackets if each["from_kpa"] <= entry["pressure_kpa"]][-1]
    ratio = exact_ratio(entry)
    ph = Fraction(str(entry["ph"]))
    is_inside = band["ratio_min"] <= ratio <= band["ratio_max"] and band["ph_min"] <= ph <= band["ph_max"]
    return band, ratio, ph, not is_inside


def check_verdict(entry, reply, brackets):
    band, ratio, ph, is_flagged = judge(entry, brackets)
    assert reply["out_of_band"] == is_flagged, (entry, reply)
    assert reply["ratio"] == Fraction(int(ratio * 1000 + Fraction(1, 2)), 1000), (entry, reply)
    assert reply["ratio_level"] == level(ratio, band["ratio_min"], band["ratio_max"]), (entry, reply)
    assert reply["ph_level"] == level(ph, band["ph_min"], band["ph_max"]), (entry, reply)
    as_entered = entry | {"ph": ph, "taken_at": entry["taken_at"].replace("Z", ".000Z")}
    assert reply == reply | as_entered | band, (entry, reply)


def all_pages(token, **query):
    found, after = [], ""
    while after is not None:
        page = call(token, "/samples", after=after, **query)
        found += page["items"]
        after = page.get("next")
    return found


def check_list(token, expected, filter):
    found = all_pages(token, filter=filter, sort="boiler,-date")
    newest_first = sorted(expected, key=lambda each: (each["date"], each["id"]), reverse=True)
    assert found == sorted(newest_first, key=lambda each: each["boiler"])
    assert call(token, "/samples/count", filter=filter)["count"] == len(expected)


def check_ratio_searches(token, samples):
    """The ratios crowd around a few limits, so many are tied, or differ only far past the point."""
    ratios = {each["id"]: exact_ratio(each) for each in samples}
    rising = sorted(samples, key=lambda each: (ratios[each["id"]], each["id"]))
    assert all_pages(token, sort="ratio") == rising
    assert all_pages(token, sort="-ratio") == rising[::-1]
    assert all_pages(token, sort=",".join(["-ratio"] * 490)) == rising[::-1]

    def count(filter):
        return call(token, "/samples/count", filter=filter)["count"]

    assert count("ratio > ratio_max") == count('ratio_level = "high"') > 0
    assert count("ratio < ratio_min") == count('ratio_level = "low"') > 0
    rng = random.Random(0)
    for ratio in rng.sample(list(ratios.values()), 150):
        places = rng.choice([rng.randint(0, 40), 4_000])
        units = int(ratio * 10**places) + rng.randint(-1, 1)
        number, text = Fraction(units, 10**places), f"{units}e-{places}"
        assert count(f"ratio > {text}") == sum(each > number for each in ratios.values()), text
        assert count(f"{text} > ratio") == sum(each < number for each in ratios.values()), text

    assert count("ratio > 0." + "1" * 30_000) == len(samples)
    assert count(" and ".join(f"ratio > 1.{rng.getrandbits(100)}" for _ in range(490))) == len(samples)


def check_largest_requests(token, total):
    def id_is_any_of(count):
        return " or ".join(f"id = {n}" for n in range(-count, 0))

    assert call(token, "/samples/count", filter="not (" + id_is_any_of(490) + ")")["count"] == total
    assert call(token, "/samples/count", filter="date >= 0001-01-01")["count"] == total
    assert call(token, "/samples/count", filter="ph < 1" + "0" * 100)["count"] == total
    for filter in [id_is_any_of(600), "(" * 5_000 + "true" + ")" * 5_000, 'boiler = "\0"']:
        call(token, "/samples", status=400, filter=filter)

    many_levels = "ph_level in (" + '"low","high",' * 1_000 + '"within"'
    assert call(token, "/samples/count", filter=many_levels + ")")["count"] == total
    for filter in [many_levels + ',"hi")', "not " * 40 + 'ph_level = "hi"']:
        assert call(token, "/samples", status=400, filter=filter)["field"] == "ph_level"
    for filter in ["not " * 7_000 + 'ph_level = "low"', "a." * 15_000 + 'ph_level = "low"']:
        call(token, "/samples", status=400, filter=filter)

    many_dates = "date not in (" + "1999-01-01," * 490
    assert call(token, "/samples/count", filter=many_dates + "1999-01-02)")["count"] == total
    for filter in [many_dates + "1999-01-02T00:00:00Z)", "not " * 40 + "date < taken_at"]:
        assert call(token, "/samples", status=400, filter=filter)["field"] == "date"

    next = call(token, "/samples", sort="ph," * 490 + "id", limit=1)["next"]
    call(token, "/samples", status=400, sort="ph," * 490 + "-id", after=next)
    for after in [next[:cut] for cut in range(1, 40)] + [next + "x" * 20_000]:
        call(token, "/samples", status=400, sort="ph," * 490 + "id", after=after)

    call(token, "/samples", status=400, **{f"p{n}": "" for n in range(4_000)})
    call(token, "/samples", status=400, **{"p" * 30_000: ""})

    longest = {"name": "é" * 100, "filter": id_is_any_of(300).ljust(4_000)}
    saved = call(token, "/searches", longest, 201)
    assert call(token, f"/searches/{saved['id']}/count")["count"] == 0
    call(token, "/searches", {"name": "Too long", "filter": " " * 4_001}, 400)
    call(token, "/searches", {"name": "Too large", "filter": " " * 70_000}, 413)


def largest_brackets(rng):
    """Twenty brackets, whose bands slide about as they narrow."""

    def limits(name, lowest, highest, width):
        low = rng.randint(lowest, highest - width)
        return {name + "_min": Fraction(low, 100), name + "_max": Fraction(low + width, 100)}

    return [
        {"from_kpa": 1_000 * n, "band": limits("ratio", 220, 300, 60 - n) | limits("ph", 900, 1050, 99 - n)}
        for n in range(20)
    ]


def check_trial(token, plant, samples):
    brackets = largest_brackets(random.Random(plant))
    flags = [(each["out_of_band"], judge(each, brackets)[3]) for each in samples if each["plant"] == plant]
    expected = {
        "samples": len(flags),
        "newly_flagged": flags.count((False, True)),
        "newly_cleared": flags.count((True, False)),
    }
    longest_filter = " and ".join(f"id > {n}" for n in range(-490, 0)).ljust(60_000)
    for filter in ["", longest_filter]:
        assert call(token, f"/plants/{plant}/bands/trial", {"brackets": brackets, "filter": filter}) == expected


def check_racing_tables(corporate, chemist, plant):
    """Each hour gets a table and then loses it, if it can, while its samples are being entered."""
    path, brackets = f"/plants/{plant}/bands", largest_brackets(random.Random(0))
    stand_ins = call(corporate, "/bands")

    def set_and_remove(start, rng):
        time.sleep(rng.random() / 200)
        table = {"effective_from": start, "reason": "é" * 100, "brackets": largest_brackets(rng)}
        added = call(corporate, path, table, {201: None, 409: "samples_in_the_way"})
        if "id" in added and rng.random() < 0.7:
            call(corporate, f"{path}/{added['id']}", None, {204: None, 409: "table_in_use"}, "DELETE")

    def enter(taken_at, rng):
        time.sleep(rng.random() / 70)
        entry = near_a_limit(rng, brackets) | {"taken_at": taken_at}
        return entry, call(chemist, "/samples", entry, 201)

    entered = []
    with ThreadPoolExecutor(3) as pool:
        for n in range(240):
            hour = f"2021-01-{1 + n // 24:02}T{n % 24:02}:00:00Z"
            calls = [set_and_remove, enter, enter]
            racing = [pool.submit(each, hour, random.Random(3 * n + at)) for at, each in enumerate(calls)]
            entered += [each.result() for each in racing][1:]

    tables, after = [{"id": 0, "effective_from": "", "brackets": stand_ins}], ""
    while after is not None:
        page = call(chemist, path, after=after)
        tables += page["items"]
        after = page.get("next")
    for entry, reply in entered:
        in_force = [each for each in tables if each["effective_from"] <= reply["taken_at"]][-1]
        assert reply["band_table"] == in_force["id"], (reply, in_force)
        check_verdict(entry, reply, in_force["brackets"])


def check_server():
    wait_until_up()
    chemists = {}
    for plant in PLANTS:
        call(ADMIN, "/plants", {"id": plant, "name": plant.title()}, 201)
        chemists[plant] = add_account(name=plant, role="chemist", plant=plant, email="a@example.com")
    corporate = add_account(name="Cy", role="corporate")
    brackets = call(corporate, "/bands")

    def enter(seed):
        rng = random.Random(seed)
        plant, entry = rng.choice(PLANTS), near_a_limit(rng, brackets)
        reply = call(chemists[plant], "/samples", entry, 201)
        assert reply["plant"] == plant
        check_verdict(entry, reply, brackets)
        return reply

    with ThreadPoolExecutor(8) as pool:
        samples = list(pool.map(enter, range(3_000)))

    ids = {each["id"] for each in samples}
    assert len(ids) == len(samples) and max(ids) < 2**53

    flagged = [each for each in samples if each["out_of_band"]]
    assert 0 < len(flagged) < len(samples)
    check_list(corporate, samples, "")
    for plant, token in chemists.items():
        check_list(token, [each for each in flagged if each["plant"] == plant], "out_of_band")
        check_trial(token, plant, samples)
    check_ratio_searches(corporate, samples)
    check_largest_requests(corporate, len(samples))
    check_racing_tables(corporate, chemists[PLANTS[0]], PLANTS[0])


def check_entry_is_quick(taken_at):
    wait_until_up()
    token = add_account(name="Di", role="chemist", plant=PLANTS[0], email="a@example.com")
    brackets, rng, times = call(token, "/bands"), random.Random(0), []
    for _ in range(21):
        began = time.monotonic()
        call(token, "/samples", near_a_limit(rng, brackets) | {"taken_at": taken_at}, 201)
        times.append(time.monotonic() - began)
    assert sorted(times)[10] < 0.05, times


def as_if_tables_were_huge(url):
    """Postgres then takes a scan of the samples to be very costly, and compiles any plan with one."""
    return url + ("&" if "?" in url else "?") + "options=-c%20cpu_tuple_cost%3D1000"


@contextlib.contextmanager
def server_on(database_url):
    settings = {"ADMIN_TOKEN": ADMIN, "SMTP": "log", "MAIL_FROM": "records@example.com"}
    env = os.environ | settings | {"DATABASE_URL": database_url}
    with open("server.log", "a") as log:
        server = subprocess.Popen([os.environ["PROGRAM"]], env=env, stdout=log, stderr=log)
    try:
        yield
    finally:
        server.terminate()
        server.wait()
    assert server.returncode == 0


with server_on(os.environ["DATABASE_URL"]):
    check_server()
with server_on(as_if_tables_were_huge(os.environ["DATABASE_URL"])):
    check_entry_is_quick("2020-01-01T08:00:00Z")  # under the stand-ins
    check_entry_is_quick("2022-01-01T08:00:00Z")  # under one of the plant's tables
