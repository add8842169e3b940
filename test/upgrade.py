#!/usr/bin/env python3
"""Runs the built server on data that earlier versions saved.

PROGRAM is the server, and URL is its address. It runs in an empty folder.
"""
import json
import os
import pathlib
import subprocess
import tarfile
import time
import urllib.request


def call(token, path, body=None, method=None):
    headers = {"content-type": "application/json"}
    if token:
        headers["authorization"] = f"Bearer {token}"
    data = None if body is None else json.dumps(body).encode()
    request = urllib.request.Request(os.environ["URL"] + path, data, headers, method=method)
    with urllib.request.urlopen(request) as reply:
        return json.loads(reply.read() or "null")


def log_in(name):
    return call(None, "/login", {"name": name, "password": "a long password"})["token"]


def before_sharing():
    """ann has one case, which says DB_PASSWORD=Daisy2019, and eve has revealed that once."""
    ann, eve = log_in("ann"), log_in("eve")
    [listed] = call(eve, "/cases?mine=true")["items"]
    case = "/cases/" + listed["case"]["id"]

    [entry] = call(ann, f"{case}/secrets")["items"]
    assert (entry["shared"], entry["cleared"], entry["known_to"]) == (False, False, ["eve"])
    [reveal] = call(ann, f"{case}/reveals")["items"]
    assert (reveal["by"], reveal["engineer"]) == ("eve", "eve")
    assert call(ann, call(ann, f"{case}/reveals", {"secret": 1})["path"]) == {"text": "Daisy2019"}

    call(eve, f"{case}/secrets/1/share", {})
    assert call(ann, f"{case}/messages")["items"][0]["text"] == "DB_PASSWORD=[hidden-1]"
    call(ann, f"{case}/secrets/1/clear", {})
    assert call(ann, f"{case}/messages")["items"][0]["text"] == "DB_PASSWORD=Daisy2019"


def before_renaming():
    """ann's newer case is called Help, and gil is its guest.

    Her older one is from before `was_visible` was recorded. She opened it with the subject "tiger fails"
    and the text "I tried koala", marked tiger, zebra and koala, and then wrote "Now zebra".
    """
    ann, gil = log_in("ann"), log_in("gil")
    newer, older = ("/cases/" + listed["case"]["id"] for listed in call(ann, "/cases")["items"])
    assert call(gil, newer)["subject"] == "Help"
    call(ann, f"{newer}/subject", {"subject": "Disk is full"}, "PUT")
    assert call(gil, newer)["subject"] == "Disk is full"

    def was_visible():
        return [entry["was_visible"] for entry in call(ann, f"{older}/secrets")["items"]]

    assert was_visible() == [True, False, True]
    for subject in ["zebra and koala fail", "Site down"]:
        call(ann, f"{older}/subject", {"subject": subject}, "PUT")
        assert was_visible() == [True, False, True]


def misread_texts_and_email_name():
    """bob's case, the newest, says "What is [hidden-1", and sam is on the staff.

    ann's has a connection string, in which "Otter55;User" was detected, and a header that was missed.
    She renamed it from "try zebra99 or koala", and then marked zebra99.
    old@example.com has a case too.
    """
    sam = log_in("sam")
    for path in ["/cases", "/digest?since=2027-01-01T00:00:00Z", "/search?q=what"]:
        began = time.monotonic()
        assert '"What is [hidden-1"' in json.dumps(call(sam, path)["items"][0])
        assert time.monotonic() - began < 1

    ann = log_in("ann")
    case = "/cases/" + call(ann, "/cases")["items"][0]["case"]["id"]
    call(ann, f"{case}/messages", {"text": "Password=Otter55;User Id=sa;Server=db\nI typed Otter55"})
    assert [message["text"] for message in call(ann, f"{case}/messages")["items"]] == [
        'Password=[hidden-1] Id=sa;Server=db\n{"Authorization":"Basic [REDACTED]"}',
        "Password=[hidden-1] Id=sa;Server=db\nI typed [hidden-3]",
    ]
    assert call(ann, call(ann, f"{case}/reveals", {"secret": 1})["path"]) == {"text": "Otter55;User"}
    for text in ["zebra99", "zebra", "koala"]:
        call(ann, f"{case}/secrets", {"text": text})
    were_visible = [entry["was_visible"] for entry in call(ann, f"{case}/secrets")["items"]]
    assert were_visible == [False, False, False, False, True]

    old = log_in("old@example.com")
    [listed] = call(old, "/cases")["items"]
    assert call(old, f"/cases/{listed['case']['id']}/messages")["items"][0]["text"] == "Mail bounces"


# Each check's data is in the archive of its name.
for check in [before_sharing, before_renaming, misread_texts_and_email_name]:
    folder = pathlib.Path(check.__name__)
    (folder / "data").mkdir(0o700, parents=True)
    with tarfile.open(pathlib.Path(__file__).with_name(f"{folder}.tar.gz")) as saved:
        for file in saved:
            (folder / file.name).write_bytes(saved.extractfile(file).read())

    server = subprocess.Popen([os.environ["PROGRAM"]], cwd=folder, stdout=subprocess.PIPE)
    try:
        assert server.stdout.readline().startswith(b"ready")
        check()
    finally:
        server.kill()
        server.wait()
