#!/usr/bin/env python3
# Fills the built server with a large workplace's requests, and times the queries that read them.
# An open screen runs its queries again every 2 seconds, so none may take that long.
# It also loads People during invitations, since a scene can't stop a query between two reads.
import datetime, http.client, json, os, re, subprocess, sys, threading, time
from concurrent.futures import ThreadPoolExecutor

LIMIT_SECONDS = 2
PASSWORD = "a-long-password"
STAFF, SPARE_PLACES, PART_TIMERS, NEWCOMERS = 300, 60, 6, 299
CLOSURES, WEEKDAYS = 30, ["monday", "tuesday", "wednesday", "thursday", "friday"]


class Client:
    def __init__(self):
        self.connection = http.client.HTTPConnection("127.0.0.1", os.environ["PORT"], timeout=60)
        self.headers = {"content-type": "application/json", "origin": os.environ["URL"].rstrip("/")}

    def call(self, export, **arguments):
        self.connection.request("POST", f"/_calls/{export}", json.dumps(arguments), self.headers)
        reply = self.connection.getresponse()
        body = reply.read()
        assert reply.status == 200, f"{export} gave {reply.status}: {body[:200]}"
        if cookies := reply.headers.get_all("set-cookie"):
            self.headers["cookie"] = "; ".join(cookie.split(";")[0] for cookie in cookies)
        return json.loads(body)

    def ask(self, first, last):
        dates = {"first": first, "last": last}
        return self.call("requests/ask", dates=dates, despite_cover=False, note="")


def wait_for(attempt):
    for _ in range(600):
        try:
            if result := attempt():
                return result
        except ConnectionRefusedError:
            pass
        time.sleep(0.1)
    sys.exit("gave up waiting for the server")


def signed_in(email):
    client = Client()
    client.call("account/sign_in", email=email, password=PASSWORD)
    return client


def mailed_codes():
    with open("server.log") as log:
        return re.findall(r"/reset#([\w.-]+)", log.read())


# Returns everyone who hasn't accepted an invitation, once these have been sent.
def invite(manager, prefix, count):
    for name in [f"{prefix}{i}" for i in range(count)]:
        invitation = {"name": name, "email": f"{name}@example.com", "days": 25, "later_days": 25}
        manager.call("people/invite", invitation=invitation)
    return [person for person in manager.call("people/list") if person["is_invited"]]


# Returns a client for each new employee, and their ids.
def hire(manager, count):
    people = invite(manager, "p", count)
    wait_for(lambda: len(mailed_codes()) == count)
    with ThreadPoolExecutor(2) as pool:
        accept = lambda code: Client().call("reset/set_password", code=code, password=PASSWORD)
        list(pool.map(accept, mailed_codes()))
        clients = list(pool.map(signed_in, [person["email"] for person in people]))
    return clients, [person["id"] for person in people]


def fill_and_time():
    manager = wait_for(lambda: signed_in("manager@example.com"))
    clients, ids = hire(manager, STAFF + PART_TIMERS)
    for name, members, spare in [("Floor", ids[:STAFF], SPARE_PLACES), ("Desk", ids[STAFF:], 1)]:
        details = {"name": name, "minimum": len(members) - spare, "members": members}
        manager.call("teams/add", details=details)

    today = datetime.date.fromisoformat(manager.call("summaries/mine")["today"])
    days = [today + datetime.timedelta(ahead) for ahead in range(1, 731)]
    plannable = [str(day) for day in days if day.weekday() < 5 and day.year <= today.year + 1]
    weekdays = plannable[:260]

    # Everyone on the floor has some leave, and wants the same week, which has one place left.
    for i, client in enumerate(clients[:STAFF]):
        for day in weekdays[5 + i % 30 :: 30]:
            manager.call("decisions/approve", seen=client.ask(day, day))
    asked = [client.ask(weekdays[0], weekdays[4]) for client in clients[:STAFF]]
    for terms in asked[1:SPARE_PLACES]:
        manager.call("decisions/approve", seen=terms)

    # Everyone at the desk asks for each day of a year, one at a time. One goes on to the end of next
    # year, which is as many requests as anyone can have waiting.
    for client in clients[STAFF:]:
        for day in weekdays:
            client.ask(day, day)
    for day in plannable[260:]:
        clients[-1].ask(day, day)

    fortnight = {"first": weekdays[0], "last": weekdays[9]}
    queries = [
        (manager, "inbox/waiting", {}),
        (manager, "inbox/gaps", {}),
        (manager, "inbox/record", {"year": None}),
        (manager, "people/list", {}),
        (manager, "chart/weeks", {"start": None}),
        (manager, "review/show_to_manager", {"id": asked[0]["id"]}),
        (clients[0], "planner/try_dates", {"dates": fortnight}),
        (clients[0], "planner/marked_days", {"shown": fortnight}),
        (clients[-1], "summaries/mine", {}),
    ]
    time_queries(queries)

    close_and_cut_weeks(manager, ids[:STAFF:3], str(today), weekdays[10::8][:CLOSURES])
    time_queries(queries + [(manager, "closures/overview", {})])
    assert any(item["rivals"] for item in manager.call("inbox/waiting"))
    assert "more stretches" in manager.call("inbox/gaps")[0]

    # That person joins a team of 300, whose others haven't accepted. Each warning names them all.
    newcomers = [person["id"] for person in invite(manager, "n", NEWCOMERS)]
    details = {"name": "Reserve", "minimum": 1, "members": ids[-1:] + newcomers}
    manager.call("teams/add", details=details)
    warned = [item for item in manager.call("inbox/waiting") if item["reliances"]]
    assert len(warned) == len(plannable) - CLOSURES
    assert all(len(item["reliances"][0]["names"]) == NEWCOMERS for item in warned)
    time_queries([
        (manager, "inbox/waiting", {}),
        (manager, "review/show_to_manager", {"id": warned[0]["summary"]["id"]}),
        (manager, "teams/overview", {}),
        (manager, "closures/remove", {"id": manager.call("closures/overview")["closures"][0]["id"]}),
    ])

    terms = warned[0]["summary"]["terms"]
    time_queries([
        (manager, "decisions/approve", {"seen": terms}),
        (clients[-1], "decisions/cancel", {"seen": terms | {"status": "approved"}}),
        (clients[-1], "decisions/put_back", {"seen": terms | {"status": "canceled"}}),
    ])


# Closes each of these days. The people stop working on one weekday from today, and then on another.
def close_and_cut_weeks(manager, ids, today, closed):
    for day in closed:
        manager.call("closures/add", name="x" * 60, period={"first": day, "last": day})
    for first, dropped in [(today, ["monday"]), (closed[10], ["thursday", "friday"])]:
        for person in manager.call("people/list"):
            if person["id"] in ids:
                week = {name: name not in dropped for name in WEEKDAYS}
                manager.call("schedules/set_week", seen=person["weeks"], first=first, week=week)


def time_queries(queries):
    too_slow = []
    for client, export, arguments in queries:
        start = time.monotonic()
        client.call(export, **arguments)
        seconds = time.monotonic() - start
        print(f"{export}: {seconds:.3f} s")
        if seconds >= LIMIT_SECONDS:
            too_slow.append(export)
    assert not too_slow, f"too slow: {too_slow}"


def list_while_inviting():
    manager = wait_for(lambda: signed_in("manager@example.com"))
    callers = [signed_in("manager@example.com") for _ in range(4)]
    is_over = threading.Event()

    def keep_listing(caller):
        loadings = 0
        while not is_over.is_set():
            assert any(person["is_you"] for person in caller.call("people/list"))
            loadings += 1
        return loadings

    with ThreadPoolExecutor(len(callers)) as pool:
        listing = pool.map(keep_listing, callers)
        try:
            for person in invite(manager, "p", STAFF):
                manager.call("people/withdraw", id=person["id"])
        finally:
            is_over.set()
        print(f"people/list: {sum(listing)} loadings during invitations")


settings = {"ADMIN_EMAIL": "manager@example.com", "ADMIN_PASSWORD": PASSWORD, "SMTP": "log"}
for trial in [list_while_inviting, fill_and_time]:
    env = os.environ | settings | {"DATA": trial.__name__}
    with open("server.log", "w") as log:
        server = subprocess.Popen(os.environ["PROGRAM"], env=env, stdout=log, stderr=log)
    try:
        trial()
    finally:
        server.terminate()
        server.wait()
