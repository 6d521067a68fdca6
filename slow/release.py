#!/usr/bin/env python3
"""Runs README.md's release command on a fresh copy of what's committed, and starts the release."""
import re
import socket
import subprocess
import sys
import tempfile
from pathlib import Path

PROJECT = Path(__file__).resolve().parent.parent
sys.path.insert(0, str(PROJECT / "test"))
from built_server import Client, Server


def fresh_copy(folder):
    subprocess.run(["git", "clone", "--quiet", PROJECT, folder], check=True)
    return folder


def release(project):
    instructions = (project / "README.md").read_text().split("## Putting it online")[1]
    command = re.search(r"`(stet release[^`]*)`", instructions)[1]
    subprocess.run(command.split(), cwd=project, check=True)
    return project / "out/main"


def free_port():
    with socket.socket() as probe:
        probe.bind(("127.0.0.1", 0))
        return probe.getsockname()[1]


def start_empty(program, folder):
    folder.mkdir()
    server = Server(program, free_port(), folder)
    with server:
        assert Client(server, "admin").call("account/is_admin")


with tempfile.TemporaryDirectory() as temporary:
    top = Path(temporary)
    released = release(fresh_copy(top / "project"))
    start_empty(released, top / "empty")
    print("The release was built, and it starts.")
