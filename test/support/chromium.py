"""Drives the built page in a real Chromium, which a script can kill. Stet's page tests can't."""
import contextlib
import functools
import http.server
import json
import os
import shutil
import signal
import subprocess
import sys
import tempfile
import threading
import time

PROGRAM = os.environ.get("CHROME_PATH") or os.environ.get("CHROME") or shutil.which("chromium")


class QuietFiles(http.server.SimpleHTTPRequestHandler):
    def log_message(self, *_):
        pass


@contextlib.contextmanager
def open_browser():
    """Gives a browser with a new profile, and serves it the site."""
    if not PROGRAM:
        sys.exit("This needs Chromium, as the page tests do.")
    files = functools.partial(QuietFiles, directory=os.environ["SITE"])
    with http.server.ThreadingHTTPServer(("127.0.0.1", 0), files) as server:
        threading.Thread(target=server.serve_forever, daemon=True).start()
        with tempfile.TemporaryDirectory(ignore_cleanup_errors=True) as profile:
            browser = Browser(profile, f"http://127.0.0.1:{server.server_port}")
            try:
                yield browser
            finally:
                browser.kill()
                server.shutdown()


class Browser:
    def __init__(self, profile, site):
        self.profile, self.site = profile, site
        self.start()

    def start(self):
        # Chromium reads commands from descriptor 3, and answers on 4.
        self.process = subprocess.Popen(
            ["sh", "-c", 'exec "$@" 3<&0 4>&1 </dev/null >/dev/null', "sh", PROGRAM, "--headless",
             "--no-sandbox", "--remote-debugging-pipe", "--disable-background-networking",
             "--window-size=1300,1000", "--force-prefers-reduced-motion",
             f"--user-data-dir={self.profile}"],
            stdin=subprocess.PIPE, stdout=subprocess.PIPE, stderr=subprocess.DEVNULL,
            start_new_session=True)
        self.unread, self.calls = b"", 0
        self.open_tab()

    def open_tab(self):
        self.session = None
        tab = self.call("Target.createTarget", url="about:blank")
        self.session = self.call("Target.attachToTarget", flatten=True, **tab)["sessionId"]
        self.call("Page.enable")

    def kill(self):
        with contextlib.suppress(ProcessLookupError):
            os.killpg(self.process.pid, signal.SIGKILL)
        self.process.wait()

    def crash_and_reopen(self):
        time.sleep(3)
        self.kill()
        self.start()
        self.visit("/")

    def save_as_old_page(self, text):
        """Leaves `text` where the page used to save, and quits properly so that it's on disk."""
        self.visit("/icon.svg")
        self.run(f"localStorage.setItem('league', {json.dumps(text)})")
        # Chromium can quit before a large value has left the tab, so a second page reads it first.
        self.open_tab()
        self.visit("/icon.svg")
        self.wait_for(f"localStorage.getItem('league')?.length == {len(text)}", "the old league")
        self.session = None
        self.call("Browser.close")
        self.process.wait(60)
        self.start()

    def call(self, method, **params):
        self.calls += 1
        command = {"id": self.calls, "method": method, "params": params}
        if self.session:
            command["sessionId"] = self.session
        self.process.stdin.write(json.dumps(command).encode() + b"\0")
        self.process.stdin.flush()
        while True:
            while b"\0" not in self.unread:
                more = self.process.stdout.read1()
                assert more, "Chromium has gone"
                self.unread += more
            message, self.unread = self.unread.split(b"\0", 1)
            answer = json.loads(message)
            if answer.get("id") == self.calls:
                assert "error" not in answer, answer
                return answer["result"]

    def run(self, script):
        answer = self.call("Runtime.evaluate", expression=script, returnByValue=True)
        assert "exceptionDetails" not in answer, answer
        return answer["result"].get("value")

    def wait_for(self, script, what):
        deadline = time.monotonic() + 40
        while not self.run(script):
            if time.monotonic() > deadline:
                sys.exit(f"Expected {what}, but the page says:\n{self.screen()[:500]}")
            time.sleep(0.05)

    def visit(self, path):
        self.run("window.isLeaving = true")
        self.call("Page.navigate", url=self.site + path)
        self.wait_for("!window.isLeaving && document.readyState == 'complete'", "a page")

    def screen(self):
        return self.run("document.body.innerText")

    def expect(self, text):
        self.wait_for(f"document.body.innerText.includes({json.dumps(text)})", f"“{text}”")

    def click(self, label):
        button = f"""[...document.querySelectorAll("button, [role=menuitem]")].find(
            it => it.checkVisibility() && it.innerText.trim() == {json.dumps(label)})"""
        self.wait_for(f"!!{button}", f"a button “{label}”")
        self.run(f"{button}.scrollIntoView({{block: 'center', behavior: 'instant'}})")
        box = self.run(f"{button}.getBoundingClientRect().toJSON()")
        middle = {"x": box["x"] + box["width"] / 2, "y": box["y"] + box["height"] / 2}
        for step in ["mouseMoved", "mousePressed", "mouseReleased"]:
            self.call("Input.dispatchMouseEvent", type=step, button="left", clickCount=1, **middle)

    def type(self, selector, text):
        field = f"document.querySelector({json.dumps(selector)})"
        self.wait_for(f"!!{field}", selector)
        self.run(f"{field}.focus(); {field}.select()")
        self.call("Input.insertText", text=text)
