"""What the scripts share: the built server, a client for it, and things to post.

It has no #! line, so `stet test --scripts` doesn't run it as a test."""
import contextlib
import datetime
import http.client
import json
import os
import subprocess
import time

BATCH = 1_000  # the most items in a batch or on a page
INSTRUMENTS = 20_000  # the most that a desk may trade
THURSDAY, FRIDAY = "2026-01-01", "2026-01-02"
MONDAY, TUESDAY, WEDNESDAY = "2026-01-05", "2026-01-06", "2026-01-07"


@contextlib.contextmanager
def running_bank():
    """Starts the server with a system and a controller, and kills it at the end."""
    bank = Bank()
    try:
        bank.start()
        bank.add_users()
        yield bank
    finally:
        bank.kill()


class Bank:
    """The server that's named by PROGRAM and PORT. Each call is made by a user who may make it."""

    def __init__(self):
        self.server = None
        self.tokens = {}

    def start(self):
        settings = dict(os.environ, ADMIN_NAME="admin", ADMIN_PASSWORD="admin password")
        self.server = subprocess.Popen([os.environ["PROGRAM"]], env=settings, stdout=subprocess.PIPE)
        assert self.server.stdout.readline(), "the server didn't start"

    def kill(self):
        if self.server:
            self.server.kill()
            self.server.wait()

    def crash_and_restart(self):
        self.kill()
        self.start()

    def shut_down(self):
        self.server.terminate()
        assert self.server.wait(60) == 0

    def add_users(self):
        self.log_in("admin")
        for role in ["system", "controller"]:
            user = {"name": role, "password": f"{role} password", "role": role}
            self.call("admin", "POST", "/users", user, 201)
            self.log_in(role)

    def log_in(self, user):
        login = {"name": user, "password": f"{user} password"}
        self.tokens[user] = self.call(None, "POST", "/login", login)["token"]

    def call(self, user, method, path, body=None, status=200):
        connection = http.client.HTTPConnection("127.0.0.1", int(os.environ["PORT"]), timeout=120)
        headers = {"content-type": "application/json"}
        if user:
            headers["authorization"] = f"Bearer {self.tokens[user]}"
        connection.request(method, path, body and json.dumps(body), headers)
        reply = connection.getresponse()
        text = reply.read()
        assert reply.status == status, (method, path, reply.status, text[:300])
        return json.loads(text)

    def set_up(self, desk, first_day):
        self.call("admin", "PUT", f"/desks/{desk}", {"first_day": first_day})

    def send(self, kind, batch, status=200):
        return self.call("system", "POST", f"/{kind}", {kind: batch}, status)

    def post(self, kind, items):
        """Sends any number of items, in full batches."""
        for at in range(0, len(items), BATCH):
            self.send(kind, items[at:at + BATCH])

    def get(self, path):
        return self.call("controller", "GET", path)

    def timed_get(self, path, tries=1):
        """Returns the reply, and the fewest seconds that it took."""
        times = []
        for _ in range(tries):
            started = time.monotonic()
            reply = self.get(path)
            times.append(time.monotonic() - started)
        return reply, min(times)

    def sign_off(self, desk, day, before_signing=lambda: None):
        path = f"/desks/{desk}/days/{day}"
        revision = self.get(path)["revision"]
        before_signing()
        return self.call("controller", "POST", f"{path}/sign-off?revision={revision}", status=201)


def weekdays(first, count):
    start_date = datetime.date.fromisoformat(first)
    dates = (start_date + datetime.timedelta(days) for days in range(2 * count + 2))
    return [str(date) for date in dates if date.weekday() < 5][:count]


def name(label):
    """A number stands for a name of the greatest length, and a text for itself."""
    return f"{label:064}" if isinstance(label, int) else label


def trade(id, desk, instrument, date, side="buy", quantity=3, price=10, at="09:30:00.125"):
    terms = dict(id=name(id), desk=desk, instrument=name(instrument), date=date, side=side,
                 quantity=quantity, price=price)
    return dict(terms, time=at) if at else terms


def cancellation(id):
    return dict(id=name(id))


def close(instrument, date, price):
    return dict(instrument=name(instrument), date=date, price=price)


def withdrawal(instrument, date):
    return dict(instrument=name(instrument), date=date)


def split(instrument, date, ratio):
    return dict(instrument=name(instrument), date=date, ratio=ratio)
