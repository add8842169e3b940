#!/usr/bin/env python3
"""Runs the built server on the largest case that its limits allow, and kills it partway.
Then runs one whose memory is full.

PROGRAM is the server, and PORT is a free port. It runs in an empty folder.
"""
import http.client
import json
import os
import random
import string
import subprocess
import time

MESSAGE_SIZE = 65_536
CONFIG_LINE = "server_name shop.example.com; access_log /var/log/nginx/shop.log combined;\n"
rng = random.Random(1)


def start(**settings):
    env = dict(os.environ, ADMIN_NAME="boss", ADMIN_PASSWORD="a long password", **settings)
    with open("server.log", "ab") as log:
        server = subprocess.Popen([env["PROGRAM"]], env=env, stdout=subprocess.PIPE, stderr=log)
    assert server.stdout.readline().startswith(b"ready")
    return server


def send(token, method, path, body):
    headers = {"content-type": "application/json"}
    if token:
        headers["authorization"] = f"Bearer {token}"
    connection = http.client.HTTPConnection("127.0.0.1", int(os.environ["PORT"]), timeout=60)
    began = time.monotonic()
    connection.request(method, path, body and json.dumps(body), headers)
    response = connection.getresponse()
    data = response.read()
    connection.close()
    seconds = time.monotonic() - began
    if seconds > 0.1:
        print(f"{seconds:.2f} s: {method} {path} {str(body)[:40]}")
    return response.status, data


def call(token, method, path, body=None, status=200):
    got, data = send(token, method, path, body)
    assert got == status, (method, path, str(body)[:60], got, data[:200])
    return json.loads(data) if data else None


def sign_in(path, name):
    return call(None, "POST", path, {"name": name, "password": "a long password"})["token"]


def all_items(token, path):
    items, cursor = [], ""
    while cursor is not None:
        page = call(token, "GET", f"{path}&from={cursor}")
        items += page["items"]
        cursor = page["next"]
    return items


def open_case(token, text):
    return "/cases/" + call(token, "POST", "/cases", {"subject": "Help", "text": text}, 201)["id"]


def filled(start, filler, size=MESSAGE_SIZE):
    return (start + filler * size).encode()[:size].decode(errors="ignore")


def fill_case(ann):
    """2 MiB in 1,000 messages, which all have secrets that only the last one gives away."""
    secrets = ["".join(rng.choices(string.ascii_lowercase, k=16)) for _ in range(1_200)]
    texts = [filled(f"{secrets[i]} {secrets[1_000 + i % 200]} {secrets[0]}\n", CONFIG_LINE, 2_070) for i in range(999)]
    texts.append("".join(f"password={secret}\n" for secret in secrets[:1_000]))
    case = open_case(ann, texts[0])
    for text in texts[1:]:
        call(ann, "POST", f"{case}/messages", {"text": text}, 201)
    call(ann, "POST", f"{case}/messages", {"text": "One too many"}, 409)
    call(ann, "PUT", f"{case}/subject", {"subject": filled("", f"{secrets[0]} ", 500)}, 204)
    for secret in secrets[1_000:]:
        call(ann, "POST", f"{case}/secrets", {"text": secret}, 201)
    return case, texts, secrets


def check_case(ann, boss, case, texts, secrets):
    for text, message in zip(texts, all_items(boss, f"{case}/messages?limit=200"), strict=True):
        for number, secret in enumerate(secrets, 1):
            text = text.replace(secret, f"[hidden-{number}]")
        assert message["text"] == text

    call(boss, "PUT", f"{case}/engineer", {"name": "boss"}, 204)
    path = call(boss, "POST", f"{case}/reveals", {"secret": 1_200}, 201)["path"]
    assert call(boss, "GET", path)["text"] == secrets[-1]

    assert len(all_items(boss, "/search?q=hidden-&limit=200")) == 1_001  # with the subject
    assert all_items(boss, f"/search?q={secrets[0]}") == []
    replies = [call(ann, "POST", f"{case}/close"), call(ann, "GET", "/digest"), call(ann, "GET", "/cases")]
    assert [change["secret"]["known_to"] for change in replies[0]["changes"]] == [[]] * 1_199 + [["boss"]]
    with open("server.log") as log:
        shown = json.dumps(replies) + log.read()
    assert not any(secret in shown for secret in secrets)


def clear_in_case(ann, boss, case, secrets):
    """The first secret is in every message."""
    def thread():
        return [message["text"] for message in all_items(ann, f"{case}/messages?limit=200")]

    masked = thread()
    call(boss, "POST", f"{case}/secrets/1/share", status=204)
    call(ann, "POST", f"{case}/secrets/1/clear", status=204)
    assert thread() == [text.replace("[hidden-1]", secrets[0]) for text in masked]
    assert call(ann, "GET", call(ann, "POST", f"{case}/reveals", {"secret": 1}, 201)["path"])["text"] == secrets[0]
    closing = call(ann, "GET", f"{case}/changes")
    assert (len(closing["changes"]), len(closing["cleared"])) == (1_199, 1)
    call(boss, "POST", f"{case}/secrets", {"text": secrets[0]}, 200)
    assert thread() == masked


def rename_to_the_limits(ann, boss):
    """100 subjects of 500 bytes fill the case, and bring it 1,000 secrets that are in its messages."""
    secrets = ["".join(rng.choices(string.ascii_lowercase, k=16)) for _ in range(1_000)]
    text = filled(" ".join(secrets) + "\n", CONFIG_LINE, ((2 << 20) - 100 * 500 - len("Help")) // 32)
    case = open_case(ann, text)
    for _ in range(31):
        call(ann, "POST", f"{case}/messages", {"text": text}, 201)
    call(boss, "PUT", f"{case}/engineer", {"name": "boss"}, 204)
    for turn in range(100):
        subject = filled("".join(f"pw={secret}\n" for secret in secrets[10 * turn:][:10]), "x", 500)
        call([ann, boss][turn % 2], "PUT", f"{case}/subject", {"subject": subject}, 204)

    assert call(ann, "GET", case)["subject"].startswith("pw=[hidden-991]\n")
    assert all_items(ann, f"/search?q={secrets[0]}") == []
    assert names_at_close(ann, case) == ([[]] * 10 + [["boss"]] * 10) * 50


def snapshot(ann, case):
    lists = [all_items(ann, f"{case}/messages?limit=200"), call(ann, "GET", f"{case}/secrets")]
    return [call(ann, "GET", case), *lists]


def post_too_slowly(ann):
    """A write that would take many seconds to mask is refused, and changes nothing."""
    case = open_case(ann, "I tried zebra")
    for _ in range(31):
        call(ann, "POST", f"{case}/messages", {"text": "a" * MESSAGE_SIZE}, 201)
    before = snapshot(ann, case)

    # The first message is masked again before the slow ones are reached.
    text = "pw=zebra\n" + "".join(f"pw={'a' * size}\n" for size in range(50, 350))
    call(ann, "POST", f"{case}/messages", {"text": text}, 422)
    assert snapshot(ann, case) == before
    return case, before


def check_still_usable(ann, case, before):
    assert snapshot(ann, case) == before
    assert call(ann, "POST", f"{case}/messages", {"text": "pw=zebra"}, 201)["number"] == 33
    assert call(ann, "GET", f"{case}/messages?limit=1")["items"][0]["text"] == "I tried [hidden-1]"


def mark_among_slow_secrets(ann):
    """Secrets that are slow to mask can't keep a later one from being marked."""
    case = open_case(ann, "".join(f"pw={'a' * size}\n" for size in range(50, 350)))
    for _ in range(120):
        call(ann, "POST", f"{case}/messages", {"text": filled("llama zebra ", "a", 16_384)}, 201)
    call(ann, "POST", f"{case}/secrets", {"text": "zebra"}, 201)
    return case


def clear_among_slow_secrets(ann, case):
    """Nor can they keep a false alarm in every message from being cleared, or hidden again."""
    def second_message():
        return call(ann, "GET", f"{case}/messages?limit=2")["items"][1]["text"]

    call(ann, "POST", f"{case}/messages", {"text": "pw=llama"}, 201)
    call(ann, "POST", f"{case}/secrets/302/clear", status=204)
    assert second_message().startswith("llama [hidden-301] [hidden-300]")
    call(ann, "POST", f"{case}/secrets", {"text": "llama"}, 200)
    assert second_message().startswith("[hidden-302] [hidden-301] [hidden-300]")


def mark_among_slow_subjects(ann):
    """Nor can they in 100 old subjects, which have to be masked again to tell if the mark was visible."""
    case = open_case(ann, "Hello")
    for sizes in [range(3, 350), range(350, 495)]:
        call(ann, "POST", f"{case}/messages", {"text": "".join(f"pw={'a' * size}\n" for size in sizes)}, 201)
    for turn in range(100):
        call(ann, "PUT", f"{case}/subject", {"subject": filled("zebra ", "a", 500) if turn < 99 else "Help"}, 204)
    for text in ["zebra", "ebr"]:
        call(ann, "POST", f"{case}/secrets", {"text": text}, 201)
    assert [entry["was_visible"] for entry in call(ann, "GET", f"{case}/secrets")["items"][-2:]] == [True, False]


def names_at_close(ann, case):
    return [change["secret"]["known_to"] for change in call(ann, "POST", f"{case}/close")["changes"]]


def guess_among_slow_secrets(ann, boss, case):
    """The guess overlaps every secret but llama, and they have 600 million occurrences."""
    call(boss, "PUT", f"{case}/engineer", {"name": "boss"}, 204)
    call(boss, "POST", f"{case}/secrets", {"text": "a a"}, 201)
    assert names_at_close(ann, case) == [["boss"]] * 301 + [[], ["boss"]]


def guess_among_long_secrets(ann, boss):
    """The most bytes of secrets that a case can have: every mark, and six to each line."""
    def noise(size):
        return "".join(rng.choices(string.ascii_letters + string.digits, k=size))

    case = open_case(ann, "DB_PASSWORD=Daisy2019\nFTP_PASSWORD=Otter55")
    call(boss, "PUT", f"{case}/engineer", {"name": "boss"}, 204)
    call(boss, "POST", f"{case}/secrets", {"text": "D=D"}, 201)
    for marker in [boss] * 199 + [ann] * 200:
        call(marker, "POST", f"{case}/secrets", {"text": noise(8_192)}, 201)
    for _ in range(32):
        text = "".join(
            f'-----BEGIN PRIVATE KEY----- x pw="run curl -u q:;Pwd=a://k!eyJ{noise(13_000)}.abc@c;d e -----END x"\n'
            for _ in range(5)
        )
        call(boss, "POST", f"{case}/messages", {"text": text}, 201)
    revealed = range(3, 1_363, 10)
    for number in revealed:
        call(boss, "POST", f"{case}/reveals", {"secret": number}, 201)

    unknown = {2, *range(203, 403)} - set(revealed)  # the second password, and the customer's marks
    assert names_at_close(ann, case) == [[] if number in unknown else ["boss"] for number in range(1, 1_363)]
    call(boss, "POST", f"{case}/secrets/1360/share", status=204)
    call(ann, "POST", f"{case}/secrets/1360/clear", status=204)
    call(ann, "POST", f"{case}/reveals", {"secret": 1_360}, 201)


def post_awkward_texts(ann):
    """Texts that would take a careless detector quadratic time, or have the most placeholders."""
    for filler in ["pw=${", "pw=“", "pw is ", "a://b:", "curl -u “a ", "-----BEGIN ", "aA1/", "\x01",
                   "a://b@ aB3$aB3$ "]:
        open_case(ann, filled("", filler))

    case = open_case(ann, "a" * MESSAGE_SIZE)
    for _ in range(30):
        call(ann, "POST", f"{case}/messages", {"text": "a" * MESSAGE_SIZE}, 201)
    for text in ["aaa", "a" * 8_191 + "b"]:
        call(ann, "POST", f"{case}/secrets", {"text": text}, 201)
    assert len(all_items(ann, f"{case}/messages?limit=200")) == 31
    assert len(call(ann, "GET", f"{case}/secrets")["items"]) == 2
    assert all_items(ann, "/search?q=zebra") == []


def read_half_placeholders(ann):
    """No cut in these is outside something that starts like a placeholder."""
    text = filled("", "[hidden-")
    case = open_case(ann, text)
    call(ann, "POST", f"{case}/messages", {"text": text, "quote": 1}, 201)
    start = text[:200] + "…"
    assert call(ann, "GET", f"{case}/messages")["items"][1]["quote"]["text"] == start
    assert call(ann, "GET", "/cases")["items"][0]["last_message"]["text"] == start
    assert call(ann, "GET", "/digest")["items"][0]["latest_messages"][0]["text"] == start
    assert call(ann, "GET", "/search?q=hidden&limit=1")["items"][0]["excerpt"] == text[:87] + "…"


def seconds_to_open(ann, text):
    began = time.monotonic()
    open_case(ann, text)
    return time.monotonic() - began


def post_repeated_labels(ann):
    """Other writers wait while a text is searched, so none may take far longer than a plain one."""
    plain = min(seconds_to_open(ann, filled("", CONFIG_LINE)) for _ in range(3))
    for label in ["secret", "pw", "--token", "${pw", "mysql -p", "curl -u", "ENV pw ", "<pw><![CDATA[",
                  "db=a;id=pwd", "pwd=a;db", "pw=pwd", "a://b:c@d"]:
        for sign in string.punctuation + " \t\n":
            text = filled("x ", label + sign)
            assert any(seconds_to_open(ann, text) < 60 * plain for _ in range(5)), label + sign


def fill_memory(token):
    """Opens smaller and smaller cases, until there's no room for the smallest."""
    for size in [MESSAGE_SIZE, 4_096, 256, 1]:
        body = {"subject": "pw=aaa", "text": "a" * size}
        while (status := send(token, "POST", "/cases", body)[0]) == 201:
            pass
        assert status == 507, status


def hide_while_full():
    """Whatever takes a secret out of someone's sight still works."""
    ann, gil = sign_in("/join", "ann"), sign_in("/join", "gil")
    case = open_case(ann, "I tried zebra")
    call(ann, "POST", f"{case}/guests", {"name": "gil"}, 204)
    fill_memory(gil)
    call(ann, "POST", f"{case}/secrets", {"text": "zebra"}, 201)
    assert call(ann, "GET", f"{case}/messages")["items"][0]["text"] == "I tried [hidden-1]"
    call(ann, "DELETE", f"{case}/guests/gil", status=204)
    call(ann, "POST", f"{case}/close")


server = start()
try:
    ann, boss = sign_in("/join", "ann"), sign_in("/login", "boss")
    largest = fill_case(ann)
    refused = post_too_slowly(ann)
    server.kill()
    server.wait()
    server = start()
    check_case(ann, boss, *largest)
    clear_in_case(ann, boss, largest[0], largest[2])
    check_still_usable(ann, *refused)
    rename_to_the_limits(ann, boss)
    slow = mark_among_slow_secrets(ann)
    clear_among_slow_secrets(ann, slow)
    guess_among_slow_secrets(ann, boss, slow)
    mark_among_slow_subjects(ann)
    guess_among_long_secrets(ann, boss)
    post_awkward_texts(ann)
    read_half_placeholders(ann)
    post_repeated_labels(ann)
    server.terminate()
    assert server.wait(20) == 0

    server = start(DATA="full", STET_MEMORY="256M")
    hide_while_full()
finally:
    server.kill()
