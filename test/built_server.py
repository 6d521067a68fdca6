"""Starts a built server and calls it, for the scripts here and in slow/."""
import http.client
import json
import re
import socket
import subprocess
import time

PASSWORD = "a-password"


def wait_for(find):
    for _ in range(600):
        if found := find():
            return found
        time.sleep(0.1)
    raise TimeoutError("the server took over a minute")


def free_port():
    with socket.socket() as probe:
        probe.bind(("127.0.0.1", 0))
        return probe.getsockname()[1]


class Server:
    def __init__(self, program, port, folder):
        self.program, self.port = program, port
        self.folder, self.log = folder, folder / "log"

    def __enter__(self):
        settings = {"PORT": str(self.port), "DATA": str(self.folder / "data"), "SMTP": "log",
                    "ADMIN_EMAIL": "admin@example.com", "ADMIN_PASSWORD": PASSWORD}
        with self.log.open("a") as log:
            self.process = subprocess.Popen([self.program], env=settings, stdout=log, stderr=log)

    def __exit__(self, *_):
        self.process.kill()
        self.process.wait()

    def is_listening(self):
        with socket.socket() as probe:
            return probe.connect_ex(("127.0.0.1", self.port)) == 0

    def mailed_code(self):
        return wait_for(lambda: re.search(r"/reset#([\w.-]+)", self.log.read_text()))[1]


class Client:
    def __init__(self, server, name=None):
        wait_for(server.is_listening)
        self.connection = http.client.HTTPConnection("127.0.0.1", server.port, timeout=60)
        self.headers = {"content-type": "application/json", "origin": f"http://127.0.0.1:{server.port}"}
        if name:
            self.call("account/sign_in", email=f"{name}@example.com", password=PASSWORD)

    def post(self, export, **arguments):
        """Returns the reply's status and its body."""
        sent = json.dumps(arguments, ensure_ascii=False).encode()
        self.connection.request("POST", f"/_calls/{export}", sent, self.headers)
        reply = self.connection.getresponse()
        if cookies := reply.headers.get_all("set-cookie"):
            self.headers["cookie"] = "; ".join(cookie.split(";")[0] for cookie in cookies)
        return reply.status, reply.read().decode()

    def call(self, export, **arguments):
        status, body = self.post(export, **arguments)
        assert status == 200, (export, status, body)
        return json.loads(body)

    def download(self, path):
        self.connection.request("GET", path, headers=self.headers)
        return self.connection.getresponse().read().decode("utf-8-sig")


def seat_one_clerk(server, admin, desks):
    admin.call("people/invite", name="田中", email="tanaka@example.com", role="clerk")
    Client(server).call("reset/set_password", code=server.mailed_code(), password=PASSWORD)
    [person] = admin.call("seats/candidates")
    for desk in desks:
        admin.call("seats/give", desk_id=desk, person_id=person["id"])
    return Client(server, "tanaka")


def expect_refusal(words, client, export, **arguments):
    status, body = client.post(export, **arguments)
    assert status == 400 and words in body, (export, status, body[:300])


def effects_of(rows):
    """What the page sends back from a preview, to confirm it."""
    return [row["verdict"]["save"]["effect"] for row in rows if "save" in row["verdict"]]
