"""Drives the built page in Chromium, for what a page test can't bring about."""
import base64
import contextlib
import functools
import http.server
import json
import os
import shutil
import struct
import subprocess
import tempfile
import threading
import time
import zlib

PATIENCE = 60


class Site(http.server.SimpleHTTPRequestHandler):
    def log_message(self, *_):
        pass


@contextlib.contextmanager
def open_browser(*flags):
    """Serves the site on the loopback address, and gives a tab to play it in."""
    serve = functools.partial(Site, directory=os.environ["SITE"])
    server = http.server.ThreadingHTTPServer(("127.0.0.1", 0), serve)
    threading.Thread(target=server.serve_forever, daemon=True).start()
    program = os.environ.get("CHROME_PATH") or shutil.which("chromium")
    assert program, "These tests need Chromium, on the PATH or in CHROME_PATH."
    if os.geteuid() == 0:
        flags += ("--no-sandbox",)

    with tempfile.TemporaryDirectory(ignore_cleanup_errors=True) as profile:
        # Chromium takes DevTools' commands on file 3, answers on 4, and quits when they close.
        chromium = subprocess.Popen(
            ["sh", "-c", 'exec "$@" 3<&0 4>&1 >/dev/null 2>&1', "sh", program, "--headless",
             "--remote-debugging-pipe", f"--user-data-dir={profile}", *flags],
            stdin=subprocess.PIPE, stdout=subprocess.PIPE,
        )
        try:
            yield Tab(chromium, f"http://127.0.0.1:{server.server_port}")
        finally:
            chromium.stdin.close()
            chromium.wait(PATIENCE)


class Tab:
    def __init__(self, chromium, origin):
        self.chromium, self.origin = chromium, origin
        self.sent, self.unread, self.session = 0, b"", {}
        target = self.send("Target.createTarget", url="about:blank")
        self.session = self.send("Target.attachToTarget", **target, flatten=True)

    def send(self, method, **params):
        self.sent += 1
        command = {"id": self.sent, "method": method, "params": params, **self.session}
        self.chromium.stdin.write(json.dumps(command).encode() + b"\0")
        self.chromium.stdin.flush()
        while True:
            while b"\0" not in self.unread:
                more = self.chromium.stdout.read1()
                assert more, "Chromium has quit."
                self.unread += more
            text, self.unread = self.unread.split(b"\0", 1)
            answer = json.loads(text)
            if answer.get("id") == self.sent:
                assert "error" not in answer, f"{method}: {answer['error']}"
                return answer["result"]

    def run(self, script):
        answer = self.send(
            "Runtime.evaluate", expression=script, returnByValue=True, awaitPromise=True
        )
        assert "exceptionDetails" not in answer, answer
        return answer["result"].get("value")

    def wait_for(self, script):
        expect_soon(lambda: self.run(f"Boolean({script})"), script)

    def resize(self, width, height):
        self.send(
            "Emulation.setDeviceMetricsOverride",
            width=width, height=height, deviceScaleFactor=1, mobile=False,
        )

    def prefer(self, features):
        features = [{"name": name, "value": value} for name, value in features.items()]
        self.send("Emulation.setEmulatedMedia", features=features)

    def open_game(self, saves={}):
        """Begins the game, in a browser that has saved just these values under their keys."""
        self.send("Page.navigate", url=f"{self.origin}/licenses.txt")
        self.wait_for("location.pathname != '/' && location.host")
        self.run("localStorage.clear()")
        for key, value in saves.items():
            self.run(f"localStorage[{key!r}] = {json.dumps(value)!r}")
        self.send("Page.navigate", url=self.origin)
        self.activate("Take their hand")
        self.wait_for("document.querySelector('main > header')")

    def activate(self, label):
        """Presses a button without the pointer, which would aim at whatever is left under it."""
        button = f"""[...document.querySelectorAll('button')]
            .find(it => (it.ariaLabel ?? it.textContent).startsWith({label!r}))"""
        self.wait_for(button)
        self.run(f"{button}.click()")

    def choose(self, name):
        self.activate("Choose a crossing")
        self.activate(name)
        self.wait_for("!document.querySelector('dialog')")

    def press(self, key):
        for kind in ["keyDown", "keyUp"]:
            self.send("Input.dispatchKeyEvent", type=kind, key=key)

    def offer(self, *shares):
        for share in shares:
            self.wait_for("document.querySelector('.offer:not([aria-disabled=true])')")
            self.press(str(share))

    def text(self, selector):
        return self.run(f"document.querySelector({selector!r})?.textContent")

    def screenshot(self, **options):
        answer = self.send("Page.captureScreenshot", optimizeForSpeed=True, **options)
        return base64.b64decode(answer["data"])


def expect_soon(is_so, what):
    deadline = time.monotonic() + PATIENCE
    while not is_so():
        assert time.monotonic() < deadline, f"This never came true: {what}"
        time.sleep(0.05)


def pixels(png):
    """The rows of a screenshot, each a list of (red, green, blue)."""
    width, height, _, kind = struct.unpack(">IIBB", png[16:26])
    size = {2: 3, 6: 4}[kind]
    packed, at = b"", 8
    while at < len(png):
        length, name = struct.unpack(">I4s", png[at:at + 8])
        if name == b"IDAT":
            packed += png[at + 8:at + 8 + length]
        at += length + 12

    raw, stride = zlib.decompress(packed), 1 + width * size
    rows, above = [], bytes(size + width * size)
    for start in range(0, height * stride, stride):
        line = bytearray(size) + raw[start + 1:start + stride]
        for i in range(size, len(line)):
            left, up, corner = line[i - size], above[i], above[i - size]
            nearest = min(left, up, corner, key=lambda it: abs(left + up - corner - it))
            line[i] = (line[i] + (0, left, up, (left + up) // 2, nearest)[raw[start]]) % 256
        rows.append([tuple(line[i:i + 3]) for i in range(size, len(line), size)])
        above = line
    return rows
