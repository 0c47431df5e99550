#!/usr/bin/env python3
# Runs the built server with 200 children and a daily activity for a year. It fails if a screen's
# queries or a change take over a second, or if the places aren't as they should be.
import datetime, http.client, json, os, re, subprocess, time, uuid

PORT = int(os.environ["PORT"])
TODAY = datetime.datetime.now(datetime.timezone.utc).date()
FIRST_DAY = TODAY + datetime.timedelta(days=2)
timings = {}


class Person:
    def __init__(self):
        self.cookie = ""

    def post(self, export, **arguments):
        connection = http.client.HTTPConnection("127.0.0.1", PORT, timeout=30)
        connection.request("POST", "/_calls/" + export, json.dumps(arguments), {
            "Content-Type": "application/json",
            "Idempotency-Key": str(uuid.uuid4()),
            "Origin": f"http://127.0.0.1:{PORT}",
            "Cookie": self.cookie,
        })
        reply = connection.getresponse()
        if cookie := reply.getheader("Set-Cookie"):
            self.cookie = cookie.split(";")[0]
        return reply.status, reply.read()

    def call(self, export, **arguments):
        start = time.monotonic()
        status, body = self.post(export, **arguments)
        timings.setdefault(export, []).append(time.monotonic() - start)
        assert status == 200, (export, status, body)
        return json.loads(body)


def wait_for(find):
    for _ in range(300):
        if found := find():
            return found
        time.sleep(0.05)
    raise TimeoutError(open("server.log").read())


def is_up():
    try:
        return Person().post("account/me")
    except OSError:
        return None


def joined(name):
    person, details = Person(), dict(name=name, email=f"{name}@example.com", password="a-password")
    start = os.path.getsize("server.log")
    person.post("account/join", **details)
    code = wait_for(lambda: re.search(r"mail: +(\w+-\w+-\w+)\n", open("server.log").read()[start:]))
    assert person.post("account/join", code=code[1], **details)[0] == 200
    return person


def say(parent, child_id, choice):
    question = parent.call("answers/of_child", child_id=child_id)[0]["question"]
    parent.call("answers/give", seen=question, choice=choice)


def skip_or_undo(parent, child_id, sessions):
    form = parent.call("answers/of_child", child_id=child_id)[0]
    for plan in form["plans"][sessions]:
        parent.call("skips/make", activity_id=form["activity"]["id"], child_id=child_id, seen=plan)
    parent.call("history/of_child", child_id=child_id)


def play():
    leader = Person()
    leader.post("account/sign_in", email="admin@example.com", password="a-password")
    activity_id = leader.call("planning/add", places=100, terms={
        "title": "Drop-in",
        "place": "The hall",
        "age_range": {"youngest": 5, "oldest": 15},
        "schedule": {
            "first_day": str(FIRST_DAY),
            "starts": "18:30:00",
            "repeat": "daily",
            "until": str(FIRST_DAY + datetime.timedelta(days=366)),
        },
    })

    # They're 9 to 11 on the first day, and a third of them turn 12 during the year.
    children = []
    for family in range(10):
        parent = joined(f"parent{family}")
        for number in range(family * 20, family * 20 + 20):
            born = FIRST_DAY - datetime.timedelta(days=3350 + number * 5)
            details = {"name": f"Child {number}", "born": str(born)}
            child_id = parent.call("children/register", details=details)
            leader.call("children/admit", seen=leader.call("children/profile", id=child_id)["child"])
            children.append((parent, child_id))

    def expect_counts(allowed, reserves):
        tally = leader.call("registers/of_activity", id=activity_id)[0]["tally"]
        assert (tally["allowed"], tally["reserves"]) == (allowed, reserves), tally
        leader.call("registers/of_day", date=str(FIRST_DAY))
        leader.call("registers/next_sessions")
        leader.call("birthdays/coming")
        children[-1][0].call("answers/mine")

    def set_places(was, now):
        leader.call("planning/set_places", id=activity_id, change={"was": was, "now": now})

    def set_ages(agree, by=leader):
        was = by.call("club/settings")
        by.call("club/update", change={"was": was, "now": {**was, "ages": {"agree": agree, "alone": 16}}})

    # Every change looks at the open invitations, so each child has as many as they can.
    for _, child_id in children:
        for number in range(5):
            leader.call("family/invite", child_id=child_id, seat="parent", address=f"guest{number}@example.com")

    for parent, child_id in children:
        say(parent, child_id, "yes")
    expect_counts(100, 100)

    # One child skips the whole year, and each of the others a day of their own.
    skip_or_undo(*children[2], slice(None))
    for day, child in enumerate(children[3:], start=1):
        skip_or_undo(*child, slice(day, day + 1))
    expect_counts(100, 99)
    skip_or_undo(*children[2], slice(1))
    expect_counts(100, 100)

    # The first family's skips are all checked when its parent changes the ages.
    parent_id = next(it["id"] for it in leader.call("people/list") if it["name"] == "parent0")
    leader.call("people/set_role", id=parent_id, role="leader")
    set_ages(13, by=children[0][0])

    say(*children[0], "no")
    expect_counts(100, 99)
    leader.call("reminders/send", activity_id=activity_id)
    set_ages(1)
    expect_counts(0, 0)
    set_ages(16)
    expect_counts(100, 99)
    leader.call("children/mark_as_left", seen=leader.call("children/profile", id=children[1][1])["child"])
    expect_counts(100, 98)
    set_places(100, None)
    expect_counts(198, 0)
    set_places(None, 500)
    expect_counts(198, 0)


settings = dict(ADMIN_EMAIL="admin@example.com", ADMIN_PASSWORD="a-password", DATA="data", SMTP="log")
with open("server.log", "w") as log:
    server = subprocess.Popen([os.environ["PROGRAM"]], env=os.environ | settings, stdout=log, stderr=log)
try:
    wait_for(is_up)
    play()
finally:
    server.terminate()
    server.wait()

# One call in twenty may be slower, since a shared machine's disk can stall.
for export, seconds in sorted(timings.items()):
    print(f"{export}: at most {max(seconds) * 1000:.0f} ms")
    assert sum(taken >= 1 for taken in seconds) <= len(seconds) // 20
