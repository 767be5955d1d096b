#!/usr/bin/env python3
# Fills the built server with a large workplace's requests, and times the queries that read them.
# An open screen runs its queries again every 2 seconds, so none may take that long.
# It also loads People during invitations, since a scene can't stop a query between two reads.
import datetime, http.client, json, os, re, subprocess, sys, threading, time
from concurrent.futures import ThreadPoolExecutor

LIMIT_SECONDS = 2
PASSWORD = "a-long-password"
FLOOR_STAFF, SPARE_PLACES = 300, 60  # the large team, and how many of it can be away
DESK_STAFF = 6  # the small team, which asks for the most
PART_TIMERS = 100  # of the floor's staff
NEWCOMERS = 299
CLOSURES = 30
WEEKDAYS = ["monday", "tuesday", "wednesday", "thursday", "friday"]


class Client:
    def __init__(self):
        self.connection = http.client.HTTPConnection("127.0.0.1", os.environ["PORT"], timeout=60)
        self.headers = {"content-type": "application/json", "origin": os.environ["URL"].rstrip("/")}

    def call(self, export, **arguments):
        self.connection.request("POST", f"/_calls/{export}", json.dumps(arguments), self.headers)
        reply = self.connection.getresponse()
        body = reply.read()
        assert reply.status == 200, f"{export} gave {reply.status}: {body[:200]}"
        if cookies := reply.headers.get_all("set-cookie"):
            self.headers["cookie"] = "; ".join(cookie.split(";")[0] for cookie in cookies)
        return json.loads(body)

    def ask(self, first, last):
        dates = {"first": first, "last": last}
        return self.call("requests/ask", dates=dates, despite_cover=False, note="")


def wait_for(attempt):
    for _ in range(600):
        try:
            if result := attempt():
                return result
        except ConnectionRefusedError:
            pass
        time.sleep(0.1)
    sys.exit("gave up waiting for the server")


def signed_in(email):
    client = Client()
    client.call("account/sign_in", email=email, password=PASSWORD)
    return client


def mailed_codes():
    with open("server.log") as log:
        return re.findall(r"/reset#([\w.-]+)", log.read())


# Returns everyone who hasn't accepted an invitation, once these have been sent.
def invite(manager, prefix, count):
    for name in [f"{prefix}{i}" for i in range(count)]:
        invitation = {"name": name, "email": f"{name}@example.com", "days": 25, "later_days": 25}
        manager.call("people/invite", invitation=invitation)
    return [person for person in manager.call("people/list") if person["is_invited"]]


# Returns a client for each new employee, and their ids.
def hire(manager, count):
    people = invite(manager, "p", count)
    wait_for(lambda: len(mailed_codes()) == count)
    with ThreadPoolExecutor(2) as pool:
        accept = lambda code: Client().call("reset/set_password", code=code, password=PASSWORD)
        list(pool.map(accept, mailed_codes()))
        clients = list(pool.map(signed_in, [person["email"] for person in people]))
    return clients, [person["id"] for person in people]


# Two teams, a year of approved leave and about 2,000 waiting requests.
class Workplace:
    def __init__(self):
        self.manager = wait_for(lambda: signed_in("manager@example.com"))
        clients, ids = hire(self.manager, FLOOR_STAFF + DESK_STAFF)
        self.floor, self.desk = clients[:FLOOR_STAFF], clients[FLOOR_STAFF:]
        self.floor_ids, self.desk_ids = ids[:FLOOR_STAFF], ids[FLOOR_STAFF:]
        self.add_team("Floor", FLOOR_STAFF - SPARE_PLACES, self.floor_ids)
        self.add_team("Desk", DESK_STAFF - 1, self.desk_ids)

        today = datetime.date.fromisoformat(self.manager.call("summaries/mine")["today"])
        days = [today + datetime.timedelta(ahead) for ahead in range(1, 731)]
        self.today = str(today)
        self.plannable = [str(it) for it in days if it.weekday() < 5 and it.year <= today.year + 1]
        self.first_year = self.plannable[:260]
        self.contested_id = self.fill_floor()
        self.fill_desk()

    def add_team(self, name, minimum, ids):
        self.manager.call("teams/add", details={"name": name, "minimum": minimum, "members": ids})

    # Everyone on the floor has some leave, and wants the same week, which has one place left.
    # Returns the id of one request for it.
    def fill_floor(self):
        for i, client in enumerate(self.floor):
            for day in self.first_year[5 + i % 30 :: 30]:
                self.manager.call("decisions/approve", seen=client.ask(day, day))
        asked = [client.ask(self.first_year[0], self.first_year[4]) for client in self.floor]
        for terms in asked[1:SPARE_PLACES]:
            self.manager.call("decisions/approve", seen=terms)
        return asked[0]["id"]

    # Everyone at the desk asks for each day of a year, one at a time. The last goes on to the end of
    # next year, which is as many requests as anyone can have waiting.
    def fill_desk(self):
        for client in self.desk:
            for day in self.first_year:
                client.ask(day, day)
        for day in self.plannable[len(self.first_year) :]:
            self.desk[-1].ask(day, day)

    def main_queries(self):
        fortnight = {"first": self.first_year[0], "last": self.first_year[9]}
        return [
            (self.manager, "inbox/waiting", {}),
            (self.manager, "inbox/gaps", {}),
            (self.manager, "inbox/record", {"year": None}),
            (self.manager, "people/list", {}),
            (self.manager, "chart/weeks", {"start": None}),
            (self.manager, "review/show_to_manager", {"id": self.contested_id}),
            (self.floor[0], "planner/try_dates", {"dates": fortnight}),
            (self.floor[0], "planner/marked_days", {"shown": fortnight}),
            (self.desk[-1], "summaries/mine", {}),
        ]


# Each of these four timings starts with what the one before it left.
def time_as_it_grows():
    workplace = Workplace()
    time_queries(workplace.main_queries())
    time_closures_and_part_timers(workplace)
    warned_terms = time_warnings(workplace)
    time_decisions(workplace, warned_terms)


# The part-timers stop working on Mondays from today, and later on Thursdays and Fridays instead.
def time_closures_and_part_timers(workplace):
    manager, closed = workplace.manager, workplace.first_year[10::8][:CLOSURES]
    for day in closed:
        manager.call("closures/add", name="x" * 60, period={"first": day, "last": day})
    part_timers = workplace.floor_ids[:: FLOOR_STAFF // PART_TIMERS]
    for first, dropped in [(workplace.today, ["monday"]), (closed[10], ["thursday", "friday"])]:
        week = {name: name not in dropped for name in WEEKDAYS}
        for person in manager.call("people/list"):
            if person["id"] in part_timers:
                manager.call("schedules/set_week", seen=person["weeks"], first=first, week=week)

    time_queries(workplace.main_queries() + [(manager, "closures/overview", {})])
    assert any(item["rivals"] for item in manager.call("inbox/waiting"))
    assert "more stretches" in manager.call("inbox/gaps")[0]


# The person with the most requests joins a team of 300, whose others haven't accepted. Each warning
# names them all. Returns the terms of one of those requests.
def time_warnings(workplace):
    manager = workplace.manager
    newcomers = [person["id"] for person in invite(manager, "n", NEWCOMERS)]
    workplace.add_team("Reserve", 1, workplace.desk_ids[-1:] + newcomers)
    warned = [item for item in manager.call("inbox/waiting") if item["reliances"]]
    assert len(warned) == len(workplace.plannable) - CLOSURES
    assert all(len(item["reliances"][0]["names"]) == NEWCOMERS for item in warned)
    time_queries([
        (manager, "inbox/waiting", {}),
        (manager, "review/show_to_manager", {"id": warned[0]["summary"]["id"]}),
        (manager, "teams/overview", {}),
        (manager, "closures/remove", {"id": manager.call("closures/overview")["closures"][0]["id"]}),
    ])
    return warned[0]["summary"]["terms"]


def time_decisions(workplace, terms):
    owner = workplace.desk[-1]
    time_queries([
        (workplace.manager, "decisions/approve", {"seen": terms}),
        (owner, "decisions/cancel", {"seen": terms | {"status": "approved"}}),
        (owner, "decisions/put_back", {"seen": terms | {"status": "canceled"}}),
    ])


def time_queries(queries):
    too_slow = []
    for client, export, arguments in queries:
        start = time.monotonic()
        client.call(export, **arguments)
        seconds = time.monotonic() - start
        print(f"{export}: {seconds:.3f} s")
        if seconds >= LIMIT_SECONDS:
            too_slow.append(export)
    assert not too_slow, f"too slow: {too_slow}"


def list_while_inviting():
    manager = wait_for(lambda: signed_in("manager@example.com"))
    callers = [signed_in("manager@example.com") for _ in range(4)]
    is_over = threading.Event()

    def keep_listing(caller):
        loadings = 0
        while not is_over.is_set():
            assert any(person["is_you"] for person in caller.call("people/list"))
            loadings += 1
        return loadings

    with ThreadPoolExecutor(len(callers)) as pool:
        listing = pool.map(keep_listing, callers)
        try:
            for person in invite(manager, "p", FLOOR_STAFF):
                manager.call("people/withdraw", id=person["id"])
        finally:
            is_over.set()
        print(f"people/list: {sum(listing)} loadings during invitations")


settings = {"ADMIN_EMAIL": "manager@example.com", "ADMIN_PASSWORD": PASSWORD, "SMTP": "log"}
for trial in [list_while_inviting, time_as_it_grows]:
    env = os.environ | settings | {"DATA": trial.__name__}
    with open("server.log", "w") as log:
        server = subprocess.Popen(os.environ["PROGRAM"], env=env, stdout=log, stderr=log)
    try:
        trial()
    finally:
        server.terminate()
        server.wait()
