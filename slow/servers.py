"""Starts and calls the built server, for the scripts in this folder."""
import contextlib, json, os, socket, subprocess, tempfile, time, urllib.request

ADMIN = "an admin token for this script"
opener = urllib.request.build_opener(urllib.request.ProxyHandler({}))


class Server:
    def __init__(self, port, schema, log):
        self.port, self.schema, self.log = port, schema, log

    def call(self, token, path, body=None):
        request = urllib.request.Request(
            f"http://127.0.0.1:{self.port}{path}",
            data=None if body is None else json.dumps(body).encode(),
            headers={"authorization": "Bearer " + token, "content-type": "application/json"},
        )
        reply = opener.open(request, timeout=60)
        assert reply.status == (200 if body is None else 201), (path, reply.status)
        return json.load(reply)

    def sql(self, statement):
        script = f"set search_path = {self.schema}; {statement}"
        subprocess.run(["psql", "-qX", os.environ["DATABASE_URL"], "-c", script], check=True)

    def add_plant(self, plant, zone="UTC"):
        """Returns its chemist's token."""
        self.call(ADMIN, "/plants", {"id": plant, "name": plant, "time_zone": zone})
        chemist = {"role": "chemist", "name": plant, "plant": plant, "email": plant + "@example.com"}
        added = self.call(ADMIN, "/accounts", chemist)
        return self.call(ADMIN, f"/accounts/{added['id']}/token", {})["token"]

    def enter(self, token, taken_at, is_flagged=True):
        reading = {"sodium_ug_l": 3_600 if is_flagged else 3_100, "phosphate_ug_l": 5_000, "ph": 9.4}
        sample = {"boiler": "B1", "taken_at": taken_at, "pressure_kpa": 12_000}
        return self.call(token, "/samples", sample | reading)["id"]

    def printed(self):
        with open(self.log) as log:
            return log.read()


def wait_for(what, is_done, since=None, seconds=60):
    deadline = (since or time.monotonic()) + seconds
    while not is_done():
        assert time.monotonic() < deadline, f"{what} took over {seconds} seconds"
        time.sleep(0.2)


def is_listening(port):
    with socket.socket() as probe:
        return probe.connect_ex(("127.0.0.1", port)) == 0


@contextlib.contextmanager
def new_server(schema, **more_settings):
    with socket.create_server(("127.0.0.1", 0)) as free:
        port = free.getsockname()[1]
    url = os.environ["DATABASE_URL"]
    settings = {"ADMIN_TOKEN": ADMIN, "SMTP": "log", "MAIL_FROM": "records@example.com", "PORT": str(port)}
    settings["DATABASE_URL"] = url + ("&" if "?" in url else "?") + "schema=" + schema
    env = os.environ | settings | more_settings
    with tempfile.NamedTemporaryFile() as log:
        server = Server(port, schema, log.name)
        server.sql("create schema " + schema)
        process = subprocess.Popen([os.environ["PROGRAM"]], env=env, stdout=log, stderr=log)
        try:
            wait_for("starting", lambda: is_listening(port))
            yield server
        finally:
            process.terminate()
            process.wait()
