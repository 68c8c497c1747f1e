#!/usr/bin/env python3
# 30 students each hand in 20 exercises of 60 entries, on the built server. The class's page has to
# come within a second, with the averages that are worked out here.
import http.client, itertools, json, os, random, re, subprocess, sys, time, uuid
from concurrent.futures import ThreadPoolExecutor

STUDENTS, EXERCISES, ENTRIES = 30, 20, 60
PASSWORD = "a-long-password"
LIVES = [i % 20 for i in range(ENTRIES)]


class Client:
    def __init__(self):
        self.cookies = {}

    def call(self, export, **arguments):
        connection = http.client.HTTPConnection("127.0.0.1", int(os.environ["PORT"]), timeout=60)
        connection.request("POST", f"/_calls/{export}", json.dumps(arguments), {
            "Content-Type": "application/json",
            "Idempotency-Key": str(uuid.uuid4()),
            "Cookie": "; ".join(f"{name}={value}" for name, value in self.cookies.items()),
        })
        reply = connection.getresponse()
        body = reply.read()
        connection.close()
        for cookie in reply.headers.get_all("set-cookie", []):
            name, value = cookie.split(";")[0].split("=", 1)
            self.cookies[name] = value
        assert reply.status < 300, (export, reply.status, body)
        return json.loads(body or "null")


def wait_for(pattern):
    for _ in range(600):
        with open("server.log") as log:
            if found := re.search(pattern, log.read(), re.S):
                return found
        time.sleep(0.05)
    sys.exit(f"the server never printed {pattern}")


def enroll(name, class_code):
    student, email = Client(), f"{name}@example.com"
    student.call("account/join", name=name, email=email, password=PASSWORD, code=None)
    code = wait_for(f'to "{email}".*?mail: +(\\w+-\\w+-\\w+)\n')[1]
    student.call("account/join", name=name, email=email, password=PASSWORD, code=code)
    student.call("classes/join", code=class_code)
    return student


# Every text is as long as it may be.
def open_exercises(tutor, class_id):
    first = tutor.call("exercises/create", class_id=class_id, title="Sixty weddings")
    portrait = {"name": "M" * 80, "story": "s" * 600}
    life_ids = [tutor.call("writing/add_life", id=first, portrait=portrait) for _ in set(LIVES)]
    for i, life in enumerate(LIVES):
        record = {
            "kind": "marriage", "year": 1900 + i, "born": {"earliest": 1850, "latest": 1880},
            "name": "M" * 80, "place": "p" * 80, "details": "d" * 600,
        }
        answer = {"record": record, "life_id": life_ids[life], "clue": "c" * 600}
        tutor.call("writing/add_entry", id=first, answer=answer)
    copies = [tutor.call("exercises/copy_to", id=first, class_id=class_id) for _ in range(EXERCISES - 1)]
    for exercise_id in [first] + copies:
        tutor.call("stages/open", id=exercise_id)
    return [first] + copies


def mark(owners):
    pairs = [
        (owners[a] == owners[b], LIVES[a] == LIVES[b])
        for a, b in itertools.combinations(range(ENTRIES), 2)
    ]
    return 100 * sum(map(all, pairs)) // sum(map(any, pairs))


# Sorts every entry of every exercise, with more mistakes for a higher seat. Returns the average.
def do_the_term(seat, student, exercise_ids):
    draw, marks = random.Random(seat), []
    for exercise_id in exercise_ids:
        owners = [draw.randrange(30) if draw.randrange(STUDENTS) < seat else life for life in LIVES]
        for i, record in enumerate(student.call("work/mine", id=exercise_id)["records"]):
            entry = {"number": i + 1, "record": record}
            student.call("work/place", id=exercise_id, entry=entry, person_id=owners[i])
        sorting = student.call("work/mine", id=exercise_id)["sorting"]
        student.call("hand_in/submit", id=exercise_id, seen=sorting)
        marks.append(mark(owners))
    return {"percent": sum(marks) // EXERCISES, "exercise_count": EXERCISES}


def within_a_second(who, client, export, **arguments):
    began = time.monotonic()
    result = client.call(export, **arguments)
    seconds = time.monotonic() - began
    print(f"{export} for {who}: {seconds * 1000:.0f} ms")
    assert seconds < 1
    return result


def check():
    wait_for("ready")
    tutor = Client()
    tutor.call("account/sign_in", email="admin@example.com", password=PASSWORD)
    class_id = tutor.call("classes/start", title="A full term")
    class_code = tutor.call("classes/one", id=class_id)["register"]["code"]
    students = [enroll(f"student{seat:02}", class_code) for seat in range(STUDENTS)]
    exercise_ids = open_exercises(tutor, class_id)
    with ThreadPoolExecutor(STUDENTS) as pool:
        averages = list(pool.map(do_the_term, range(STUDENTS), students, [exercise_ids] * STUDENTS))
    for exercise_id in exercise_ids[::2]:
        tutor.call("stages/close", id=exercise_id)

    page = within_a_second("the tutor", tutor, "classes/one", id=class_id)
    assert [student["average"] for student in page["register"]["students"]] == averages
    page = within_a_second("a student", students[-1], "classes/one", id=class_id)
    assert page["average"] == averages[-1]
    within_a_second("a student", students[-1], "classes/mine")


settings = {"SMTP": "log", "ADMIN_EMAIL": "admin@example.com", "ADMIN_PASSWORD": PASSWORD}
with open("server.log", "w") as log:
    server = subprocess.Popen([os.environ["PROGRAM"]], env=os.environ | settings, stdout=log, stderr=log)
try:
    check()
finally:
    server.terminate()
    server.wait()
