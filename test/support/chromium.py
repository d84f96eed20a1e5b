"""Drives a tab in Chromium, for what a scene's tab can't do."""
import contextlib
import itertools
import json
import os
import shutil
import subprocess

from server import eventually


@contextlib.contextmanager
def browser_tab(folder):
    """Gives a function that sends a DevTools command to a new tab, and returns its result."""
    program = os.environ.get("CHROME_PATH") or next(
        filter(shutil.which, ["chrome-headless-shell", "chromium", "google-chrome"])
    )
    flags = ["--headless", "--no-sandbox", "--no-proxy-server", "--remote-debugging-pipe"]
    # Chromium reads its commands from descriptor 3, and replies on 4.
    shell = ["sh", "-c", 'exec "$@" 3<&0 4>&1 >/dev/null 2>&1', "sh"]
    command = [*shell, program, *flags, f"--user-data-dir={folder}/browser"]
    ids, session = itertools.count(1), {}
    with subprocess.Popen(command, stdin=subprocess.PIPE, stdout=subprocess.PIPE) as browser:

        def next_byte():
            byte = browser.stdout.read(1)
            assert byte, "Chromium has stopped"
            return byte

        def send(method, **params):
            request = {"id": next(ids), "method": method, "params": params} | session
            browser.stdin.write(json.dumps(request).encode() + b"\0")
            browser.stdin.flush()
            while True:
                reply = json.loads(b"".join(iter(next_byte, b"\0")))
                if reply.get("id") == request["id"]:
                    assert "result" in reply, reply
                    return reply["result"]

        try:
            tab = send("Target.createTarget", url="about:blank")
            session = send("Target.attachToTarget", flatten=True, **tab)
            yield send
        finally:
            browser.terminate()


def visit(send, person, path):
    for cookie in person.cookies:
        send("Network.setCookie", url=person.site, name=cookie.name, value=cookie.value)
    send("Page.navigate", url=person.site + path)


def wait_for_text(send, text):
    expression = f"document.body?.innerText.includes({json.dumps(text)})"
    eventually(lambda: send("Runtime.evaluate", expression=expression)["result"].get("value"))
