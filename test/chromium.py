"""Opens the built site in Chromium, for scripts that need what a page test can't set up."""
import contextlib
import functools
import http.server
import json
import os
import select
import shutil
import subprocess
import tempfile
import threading
import time

# Seniors no. 77 with three samples, and the lens on braid 2's first stretch, which is surely Zuri's.
ZURIS_GAME = (
    "/?challenge=77&class=seniors&g="
    + "0301010101" + "00" * 51
    + "1f" + "01" * 7 + "03" + "01" * 31
    + "02" + "00" * 47
    + "010707101900009ab059c1"
)

# From that game, these give all the rest to Amara.
AMARA_THE_REST = ["End", "a", "ArrowUp", "a", "ArrowDown", "ArrowDown", "a"]

PATIENCE_SECONDS = 60


class QuietFiles(http.server.SimpleHTTPRequestHandler):
    def log_message(self, *_):
        pass


class Tab:
    """Speaks the DevTools protocol, whose messages are JSON with a zero byte after each."""

    def __init__(self, origin, commands, replies):
        self.origin, self.commands, self.replies = origin, commands, replies
        self.unread, self.last_id, self.session = b"", 0, None
        target = self.send("Target.createTarget", url="about:blank")["targetId"]
        self.session = self.send("Target.attachToTarget", targetId=target, flatten=True)["sessionId"]

    def send(self, method, **params):
        self.last_id += 1
        command = {"id": self.last_id, "method": method, "params": params}
        if not method.startswith(("Browser.", "Target.")):
            command["sessionId"] = self.session
        os.write(self.commands, json.dumps(command).encode() + b"\0")
        while (reply := self.next_message()).get("id") != self.last_id:
            pass
        assert "error" not in reply, f"{method}: {reply['error']}"
        return reply["result"]

    def next_message(self):
        while b"\0" not in self.unread:
            assert select.select([self.replies], [], [], PATIENCE_SECONDS)[0], "Chromium is silent"
            more = os.read(self.replies, 1 << 20)
            assert more, "Chromium has gone"
            self.unread += more
        message, self.unread = self.unread.split(b"\0", 1)
        return json.loads(message)

    def run(self, script):
        reply = self.send("Runtime.evaluate", expression=script, returnByValue=True, awaitPromise=True)
        assert "exceptionDetails" not in reply, reply["exceptionDetails"]
        return reply["result"].get("value")

    def wait_for(self, script):
        assert becomes_true(lambda: self.run(f"Boolean({script})")), f"never true: {script}"

    def visit(self, address):
        self.run("window.isLeaving = true")
        self.send("Page.navigate", url=self.origin + address)
        self.wait_for("!window.isLeaving && document.querySelector('.stage[width]')")

    def settle(self):
        """Waits until the page is laid out and painted, and no transition is under way."""
        self.run("new Promise(done => requestAnimationFrame(() => requestAnimationFrame(done)))")
        self.wait_for("document.getAnimations().every(it => it.playState != 'running')")

    def click(self, words):
        button = f"[...document.querySelectorAll('button')].find(it => it.innerText.trim() == {words!r})"
        self.wait_for(button)
        self.run(f"{button}.click()")

    def press(self, *keys):
        for key in keys:
            for kind in ["keyDown", "keyUp"]:
                self.send("Input.dispatchKeyEvent", type=kind, key=key)


def becomes_true(condition, seconds=PATIENCE_SECONDS):
    deadline = time.monotonic() + seconds
    while not condition():
        if time.monotonic() > deadline:
            return False
        time.sleep(0.05)
    return True


@contextlib.contextmanager
def open_tab(*flags):
    """Gives a tab in a browser of its own, which has nothing saved."""
    program = os.environ.get("CHROME") or os.environ.get("CHROME_PATH") or shutil.which("chromium")
    assert program, "Chromium isn't on PATH, or in CHROME or CHROME_PATH"
    files = functools.partial(QuietFiles, directory=os.environ["SITE"])
    server = http.server.ThreadingHTTPServer(("127.0.0.1", 0), files)
    threading.Thread(target=server.serve_forever, daemon=True).start()
    with server, tempfile.TemporaryDirectory(ignore_cleanup_errors=True) as profile:
        # Chromium reads commands from descriptor 3, and replies on 4. It has no sandbox as root.
        browser = subprocess.Popen(
            ["sh", "-c", 'exec "$@" 3<&0 4>&1 </dev/null >/dev/null 2>&1', "sh", program]
            + ["--headless", "--remote-debugging-pipe", f"--user-data-dir={profile}", *flags]
            + ["--no-sandbox"] * (os.getuid() == 0),
            stdin=subprocess.PIPE,
            stdout=subprocess.PIPE,
        )
        try:
            origin = f"http://127.0.0.1:{server.server_port}"
            yield Tab(origin, browser.stdin.fileno(), browser.stdout.fileno())
        finally:
            browser.terminate()
            browser.wait()
            server.shutdown()
