#!/usr/bin/env python3
"""Starts the built server with no data, sends it huge texts, and fills one trip to every limit."""
import itertools, json, os, re, subprocess, time, urllib.error, urllib.request, uuid
from concurrent.futures import ThreadPoolExecutor
from datetime import datetime, timedelta, timezone

URL = os.environ["URL"].rstrip("/")
FIRST_DAY = datetime.now(timezone.utc).replace(hour=0, minute=0, second=0, microsecond=0) + timedelta(days=2)


def wait_for(find):
    for _ in range(600):
        try:
            if found := find():
                return found
        except OSError:
            pass
        time.sleep(0.05)
    raise TimeoutError(find)


def mailed_code(address):
    with open("server.log") as log:
        return re.search(re.escape(address) + r'": "Your code to join"\n(?:.*\n)*?.* mail: +([\w-]+)\n', log.read())


def subjects_to(person):
    with open("server.log") as log:
        return re.findall(re.escape(person.address) + r'": "(.*)"\n', log.read())


def timed(send, export, **arguments):
    started = time.monotonic()
    answer = send(export, **arguments)
    assert time.monotonic() - started < 3, f"{export} was slow"
    return answer


class Person:
    def __init__(self, name):
        self.address = f"{name}@example.com"
        self.browser = urllib.request.build_opener(urllib.request.HTTPCookieProcessor())
        details = dict(name=name, email=self.address, password="a long enough password")
        self.call("account/join", **details)
        self.call("account/join", **details, code=wait_for(lambda: mailed_code(self.address))[1])

    def call(self, export, **arguments):
        headers = {"Content-Type": "application/json", "Origin": URL, "Idempotency-Key": str(uuid.uuid4())}
        request = urllib.request.Request(f"{URL}/_calls/{export}", json.dumps(arguments, ensure_ascii=False).encode(), headers)
        return json.loads(self.browser.open(request, timeout=30).read() or "null")

    def refusal(self, export, **arguments):
        try:
            self.call(export, **arguments)
        except urllib.error.HTTPError as error:
            return json.load(error)["message"]
        raise AssertionError(f"{export} wasn't refused")


def check_in(day):
    date = (FIRST_DAY + timedelta(days=day)).date().isoformat()
    return dict(title="t" * 100, note="n" * 1000, date=date, time="01:00", zone="UTC")


def watch(day, hour):
    start = FIRST_DAY + timedelta(days=day, hours=hour)
    return dict(start=start.isoformat(), end=(start + timedelta(hours=1)).isoformat())


def ids_on(board):
    return [entry["id"] for entry in board["entries"]]


def send_huge_texts():
    mal = Person("mal")
    huge = "\ufdfa" * 600_000  # This character is among the costliest to normalize.
    trip = mal.call("trips/start", details=dict(title="Nowhere", if_missed=""))
    password = "a long enough password"
    for send, export, arguments in [
        (mal.refusal, "account/join", dict(name="mal", email=huge, password=password)),
        (mal.refusal, "account/join", dict(name="mal", email="new@example.com", password=password, code=huge)),
        (mal.refusal, "account/sign_in", dict(email=huge, password=password)),
        (mal.refusal, "board/show", dict(trip_id=huge)),
        (mal.refusal, "check_ins/add", dict(trip_id=trip, plan={**check_in(0), "zone": huge})),
        (mal.refusal, "check_ins/tick", dict(trip_id=trip, id=huge, message="")),
        (mal.refusal, "delays/push_back", dict(trip_id=trip, id=huge, seen=[], minutes=5)),
        (mal.refusal, "friends/invite", dict(trip_id=trip, address=huge)),
        (mal.call, "friends/remove", dict(trip_id=trip, address=huge)),
        (mal.refusal, "reset/set_password", dict(code=huge, password=password)),
        (mal.refusal, "zones/find_moment", dict(date="2030-01-01", of_day="12:00", zone_name=huge)),
        (mal.call, "zones/search", dict(typed=huge)),
    ]:
        timed(send, export, **arguments)
    assert mal.call("zones/search", typed=huge) == []


def fill_a_trip():
    ann = Person("ann")
    trip = ann.call("trips/start", details=dict(title="Around the world", if_missed=""))
    for day in range(200):
        ann.call("check_ins/add", trip_id=trip, plan=check_in(day))
    assert "up to 200 check-ins" in ann.refusal("check_ins/add", trip_id=trip, plan=check_in(200))

    friends = [Person(f"friend{number}") for number in range(20)]
    for hour, friend in enumerate(friends, start=3):
        ann.call("friends/invite", trip_id=trip, address=friend.address)
        friend.call("friends/accept", trip_id=trip)
        for first in range(0, 200, 25):
            friend.call("watches/offer", trip_id=trip, spans=[watch(first + day, hour) for day in range(25)])
    assert "up to 200 watches" in friend.refusal("watches/offer", trip_id=trip, spans=[watch(200, 0)])
    friend.call("watches/start_now", trip_id=trip)

    started = time.monotonic()
    board = ann.call("board/show", trip_id=trip)
    print(f"The largest board took {time.monotonic() - started:.3f} s.")
    assert len(board["watches"]) == 4001
    assert board["outlook"] == dict(upcoming=200, watched=0, longest_gap=2 * 3600 * 1000)

    first_watch = next(it for it in board["watches"] if it["friend"]["name"] == "friend0")
    taking_back = dict(trip_id=trip, id=first_watch["id"])
    assert "wasn't taken back" in timed(friends[0].refusal, "watches/take_back", **taking_back, named=[str(n) for n in range(150_000)])
    timed(friends[0].call, "watches/take_back", **taking_back, named=[board["entries"][0]["id"]])
    wait_for(lambda: "One of your check-ins could go unnoticed for longer" in subjects_to(ann))

    push_back_everything(ann, trip)
    replace_with_missed_check_ins(ann, trip)
    board = ann.call("board/show", trip_id=trip)
    with ThreadPoolExecutor(len(friends)) as pool:
        recorded = sum(pool.map(lambda friend: follow_up_until_refused(friend, board), friends[:-1]))
    all_is_well = dict(check_in_id=board["entries"][0]["id"], others_shown=0, report=dict(outcome="heard_safe", note=""))
    assert "Read their news" in timed(friend.refusal, "follow_ups/record", trip_id=trip, **all_is_well)
    recorded += follow_up_until_refused(friend, board)
    assert sum(len(entry["follow_ups"]) for entry in ann.call("board/show", trip_id=trip)["entries"]) == recorded == 8000
    assert friend.call("home/list")[0]["missed"] == 200
    pass_the_charge(friends, trip)
    timed(friend.call, "friends/leave", trip_id=trip)
    assert "nobody" in json.dumps(ann.call("home/list")[0]["response"])
    end_the_trip(ann, friends[:-1], board)


def push_back_everything(ann, trip):
    before = ann.call("board/show", trip_id=trip)["entries"]
    listed = [dict(id=it["id"], deadline=it["deadline"]) for it in sorted(before, key=lambda it: it["id"])]
    delay = dict(trip_id=trip, id=before[0]["id"], seen=listed, minutes=48 * 60)
    timed(ann.call, "delays/push_back", **delay)
    assert "wasn't applied" in timed(ann.refusal, "delays/push_back", **delay)
    after = ann.call("board/show", trip_id=trip)["entries"]
    shifts = [datetime.fromisoformat(new["deadline"]) - datetime.fromisoformat(old["deadline"]) for old, new in zip(before, after)]
    assert shifts == [timedelta(hours=48)] * 200


def pass_the_charge(friends, trip):
    """One of them has it, by their follow-ups. The last one ends up with it."""
    holder = next(it for it in friends if '"is_me": true' in json.dumps(it.call("home/list")[0]["response"]))
    assert "already on it" in timed(next(it for it in friends if it is not holder).refusal, "charge/take_on", trip_id=trip)
    timed(holder.call, "charge/hand_back", trip_id=trip)
    timed(friends[-1].call, "charge/take_on", trip_id=trip)


def end_the_trip(ann, friends, board):
    trip = board["trip_id"]
    on_watch = {it["friend"]["email"]: it["id"] for it in ann.call("board/show", trip_id=trip)["watches"] if it["phase"] == "on"}
    for friend in friends:
        timed(friend.call, "watches/take_back", trip_id=trip, id=on_watch[friend.address], named=ids_on(board))
    assert "Check in first" in timed(ann.refusal, "trips/delete", trip_id=trip)
    watch_for_a_moment(friends[0], trip)
    for entry in board["entries"]:
        plan = entry["plan"]
        timed(ann.call, "check_ins/update", trip_id=trip, id=entry["id"], change=dict(was=plan, now=check_in(0)))
    wait_for(lambda: subjects_to(friends[0])[-1] == "ann has moved her missed check-in")
    for entry in board["entries"]:
        timed(ann.call, "check_ins/tick", trip_id=trip, id=entry["id"], message="")
    timed(ann.call, "trips/delete", trip_id=trip)
    wait_for(lambda: subjects_to(friends[0])[-200:] == ["ann has now checked in"] * 200)
    assert subjects_to(friends[0]).count("Nobody is on watch for ann") == 2


def watch_for_a_moment(friend, trip):
    # They have all the watches that they can offer, and the one that they've just taken back.
    board = friend.call("board/show", trip_id=trip)
    for spare in [it for it in board["watches"] if it["friend"]["is_me"] and it["phase"] == "ahead"][-2:]:
        friend.call("watches/take_back", trip_id=trip, id=spare["id"], named=ids_on(board))
    start = datetime.now(timezone.utc) + timedelta(seconds=4)
    timed(friend.call, "watches/offer", trip_id=trip, spans=[dict(start=start.isoformat(), end=(start + timedelta(seconds=3)).isoformat())])
    wait_for(lambda: subjects_to(friend)[-2:] == ["Your watch has begun, and ann is overdue", "Nobody is on watch for ann"])


def replace_with_missed_check_ins(ann, trip):
    for entry in ann.call("board/show", trip_id=trip)["entries"]:
        soon = datetime.now(timezone.utc) + timedelta(seconds=5)
        plan = {**entry["plan"], "date": soon.date().isoformat(), "time": soon.strftime("%H:%M:%S")}
        ann.call("check_ins/remove", trip_id=trip, id=entry["id"], seen=entry["plan"])
        ann.call("check_ins/add", trip_id=trip, plan=plan)
    time.sleep(5)


def follow_up_until_refused(friend, board):
    """Returns how many were accepted. Each of a note's characters takes six bytes in JSON."""
    friend.call("watches/start_now", trip_id=board["trip_id"])
    report = dict(outcome="no_answer", note="\x01" * 1000)
    for count, entry in enumerate(itertools.cycle(board["entries"])):
        try:
            friend.call("follow_ups/record", trip_id=board["trip_id"], check_in_id=entry["id"], others_shown=0, report=report)
        except urllib.error.HTTPError as error:
            assert re.search(r"up to \S+ follow-ups", json.load(error)["message"])
            return count


with open("server.log", "w") as log:
    server = subprocess.Popen([os.environ["PROGRAM"]], env={**os.environ, "SMTP": "log"}, stdout=log, stderr=log)
try:
    wait_for(lambda: urllib.request.urlopen(f"{URL}/healthz"))
    send_huge_texts()
    fill_a_trip()
finally:
    server.terminate()
    server.wait()
