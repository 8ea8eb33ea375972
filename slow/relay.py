#!/usr/bin/env python3
"""Runs the built server against a mail relay that gives enhanced status codes, which the tests' fake
relay can't. It takes over five minutes, since it waits for a copy to be retried:

    stet build && DATA=$(mktemp -d) PROGRAM=tmp/main kit/bin/with-database slow/relay.py
"""
import contextlib, re, socketserver, ssl, subprocess, tempfile, threading, time
from servers import new_server, wait_for


class Relay(socketserver.ThreadingTCPServer):
    """Gives each address its reply in `first_replies` once, and then takes everything."""

    daemon_threads = True

    def __init__(self, tls, first_replies):
        super().__init__(("127.0.0.1", 0), Session)
        self.tls, self.first_replies = tls, first_replies
        self.offered, self.taken = [], []


class Session(socketserver.BaseRequestHandler):
    def say(self, reply):
        self.request.sendall(reply.encode() + b"\r\n")

    def handle(self):
        relay, lines, recipient = self.server, self.request.makefile(), None
        self.say("220 ready")
        while line := lines.readline():
            if line.startswith("EHLO"):
                self.say("250-hello\r\n250 STARTTLS")
            elif line.startswith("STARTTLS"):
                self.say("220 go ahead")
                self.request = relay.tls.wrap_socket(self.request, server_side=True)
                lines = self.request.makefile()
            elif line.startswith("RCPT"):
                recipient = re.search("<(.*)>", line)[1]
                relay.offered.append(recipient)
                self.say(relay.first_replies.pop(recipient, "250 ok"))
            elif line.startswith("DATA"):
                self.say("354 go ahead")
                text = ""
                while (line := next(lines)) != ".\n":
                    text += line
                relay.taken.append((recipient, text))
                self.say("250 taken")
            elif line.startswith("QUIT"):
                return self.say("221 bye")
            else:
                self.say("250 ok")


@contextlib.contextmanager
def new_relay(first_replies):
    """Yields the relay, and the settings for a server that's to use it."""
    with tempfile.TemporaryDirectory() as folder:
        subprocess.run(
            """openssl req -x509 -newkey rsa:2048 -nodes -keyout key.pem -out cert.pem -subj /CN=localhost
            -addext subjectAltName=DNS:localhost -addext basicConstraints=CA:FALSE""".split(),
            cwd=folder,
            check=True,
            capture_output=True,
        )
        tls = ssl.SSLContext(ssl.PROTOCOL_TLS_SERVER)
        tls.load_cert_chain(f"{folder}/cert.pem", f"{folder}/key.pem")
        with Relay(tls, first_replies) as relay:
            threading.Thread(target=relay.serve_forever).start()
            try:
                port = relay.server_address[1]
                yield relay, {"SMTP": f"localhost:{port}", "SSL_CERT_FILE": f"{folder}/cert.pem"}
            finally:
                relay.shutdown()


def check_spent_quota_is_retried_and_unknown_address_is_not():
    north, south = "north@example.com", "south@example.com"
    first_replies = {north: "550 5.4.5 Daily sending quota exceeded", south: "550 5.1.1 No such user"}
    with new_relay(first_replies) as (relay, settings), new_server("relay", **settings) as server:
        ids = [server.enter(server.add_plant(plant), "2020-01-01T08:00:00Z") for plant in ["north", "south"]]
        server.sql("update plant set digest_due_at = now()")
        wait_for("North's mail", lambda: relay.taken, seconds=600)
        time.sleep(90)  # South's copy would have been retried by then too.

        assert sorted(relay.offered) == [north, north, south], relay.offered
        [(recipient, text)] = relay.taken
        assert recipient == north and f"- Sample {ids[0]}," in text
        assert re.findall(r"refused .* for account \d+ at (\w+)", server.printed()) == ["south"]


check_spent_quota_is_retried_and_unknown_address_is_not()
