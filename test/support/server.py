"""Runs the built server, and calls it as the page would."""
import contextlib
import http.cookiejar
import json
import os
import re
import socket
import subprocess
import time
import urllib.request
from pathlib import Path

PASSWORD = "a-long-password"


class Person:
    def __init__(self, site):
        self.site = site
        self.cookies = http.cookiejar.CookieJar()
        cookies = urllib.request.HTTPCookieProcessor(self.cookies)
        self.browser = urllib.request.build_opener(urllib.request.ProxyHandler({}), cookies)

    def call(self, export, **arguments):
        headers = {"content-type": "application/json", "origin": self.site}
        body = json.dumps(arguments, ensure_ascii=False).encode()
        request = urllib.request.Request(f"{self.site}/_calls/{export}", body, headers)
        with self.browser.open(request, timeout=60) as reply:
            return json.load(reply)


def eventually(attempt):
    for _ in range(600):
        try:
            if found := attempt():
                return found
        except OSError:
            pass
        time.sleep(0.1)
    raise TimeoutError("the server didn't get there within a minute")


def signed_in(site, name):
    person = Person(site)
    person.call("account/sign_in", email=f"{name}@example.com", password=PASSWORD)
    return person


def appointed(admin, contest_id, job, log):
    """Invites an official, who accepts by the link that the server prints."""
    email, seen = f"{job}@example.com", len(log.read_text())
    admin.call("people/invite", name=job, email=email, role="member")
    link = eventually(lambda: re.search(r"/reset#([\w.-]+)", log.read_text()[seen:]))
    Person(admin.site).call("reset/set_password", code=link[1], password=PASSWORD)
    [user_id] = [it["id"] for it in admin.call("people/list") if it["email"] == email]
    admin.call("officials/appoint", contest_id=contest_id, job=job, user_id=user_id)
    return signed_in(admin.site, job)


@contextlib.contextmanager
def running(program, folder):
    """Serves the data in `folder`/data, and gives the site's address and the path of its log."""
    with socket.create_server(("127.0.0.1", 0)) as probe:
        port = probe.getsockname()[1]
    site, log = f"http://127.0.0.1:{port}", Path(folder, "log")
    settings = os.environ | {
        "PORT": str(port),
        "SMTP": "log",
        "DATA": f"{folder}/data",
        "ADMIN_EMAIL": "admin@example.com",
        "ADMIN_PASSWORD": PASSWORD,
    }
    with log.open("w") as output:
        server = subprocess.Popen([program], env=settings, stdout=output, stderr=output)
    try:
        eventually(lambda: Person(site).browser.open(f"{site}/healthz"))
        yield site, log
    finally:
        server.terminate()
        server.wait()
