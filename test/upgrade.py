#!/usr/bin/env python3
"""Runs the built server on data that was saved before secrets could be shared or cleared.

In it, ann has one case, which says DB_PASSWORD=Daisy2019, and eve has revealed that once.
PROGRAM is the server, and URL is its address. It runs in an empty folder.
"""
import json
import os
import pathlib
import subprocess
import tarfile
import urllib.request


def call(token, path, body=None):
    headers = {"content-type": "application/json"}
    if token:
        headers["authorization"] = f"Bearer {token}"
    data = None if body is None else json.dumps(body).encode()
    with urllib.request.urlopen(urllib.request.Request(os.environ["URL"] + path, data, headers)) as reply:
        return json.loads(reply.read() or "null")


os.mkdir("data", 0o700)
with tarfile.open(pathlib.Path(__file__).with_name("before_sharing.tar.gz")) as saved:
    for file in saved:
        pathlib.Path(file.name).write_bytes(saved.extractfile(file).read())

server = subprocess.Popen([os.environ["PROGRAM"]], stdout=subprocess.PIPE)
try:
    assert server.stdout.readline().startswith(b"ready")
    ann, eve = (call(None, "/login", {"name": name, "password": "a long password"})["token"] for name in ["ann", "eve"])
    [listed] = call(eve, "/cases?mine=true")["items"]
    case = "/cases/" + listed["case"]["id"]

    [entry] = call(ann, f"{case}/secrets")["items"]
    assert (entry["shared"], entry["cleared"], entry["known_to"]) == (False, False, ["eve"])
    [reveal] = call(ann, f"{case}/reveals")["items"]
    assert (reveal["by"], reveal["engineer"]) == ("eve", "eve")
    assert call(ann, call(ann, f"{case}/reveals", {"secret": 1})["path"]) == {"text": "Daisy2019"}

    call(eve, f"{case}/secrets/1/share", {})
    assert call(ann, f"{case}/messages")["items"][0]["text"] == "DB_PASSWORD=[hidden-1]"
    call(ann, f"{case}/secrets/1/clear", {})
    assert call(ann, f"{case}/messages")["items"][0]["text"] == "DB_PASSWORD=Daisy2019"
finally:
    server.kill()
