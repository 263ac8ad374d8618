"""Serves the built page, and opens it in Chromium for the scripts here to drive."""
import contextlib
import functools
import http.server
import json
import os
import pathlib
import shutil
import signal
import subprocess
import sys
import tempfile
import threading
import time

LONGEST_RUN_SECONDS = 400
LONGEST_WAIT_SECONDS = 60


@contextlib.contextmanager
def open_tab(*scripts):
    """Each page that the tab visits runs page.js and these scripts, ahead of its own."""
    signal.signal(signal.SIGALRM, lambda *_: sys.exit("Chromium has stopped answering."))
    signal.alarm(LONGEST_RUN_SECONDS)
    page_js = pathlib.Path(__file__).with_name("page.js").read_text()
    with serve_site() as address, start_chromium() as browser:
        tab = Tab(browser, address)
        tab.call("Page.addScriptToEvaluateOnNewDocument", source="\n".join([page_js, *scripts]))
        yield tab


class QuietHandler(http.server.SimpleHTTPRequestHandler):
    def log_message(self, *_):
        pass


@contextlib.contextmanager
def serve_site():
    handler = functools.partial(QuietHandler, directory=os.environ["SITE"])
    with http.server.ThreadingHTTPServer(("127.0.0.1", 0), handler) as server:
        threading.Thread(target=server.serve_forever, daemon=True).start()
        try:
            yield f"http://127.0.0.1:{server.server_port}/"
        finally:
            server.shutdown()


def chromium_command():
    names = [os.environ.get("CHROME_PATH"), "chrome-headless-shell", "chromium", "google-chrome"]
    found = next((name for name in names if name and shutil.which(name)), None)
    if found is None:
        sys.exit("Chromium isn't on the PATH.")
    # Root can't have Chromium's sandbox. All that it loads here is this project's own page.
    return [found, "--headless"] + (["--no-sandbox"] if os.geteuid() == 0 else [])


@contextlib.contextmanager
def start_chromium():
    with tempfile.TemporaryDirectory(ignore_cleanup_errors=True) as profile:
        options = [f"--user-data-dir={profile}", "--disable-background-networking", "--remote-debugging-pipe"]

        # Chromium reads its commands from descriptor 3, and answers on 4.
        browser = subprocess.Popen(
            ["sh", "-c", 'exec "$@" 3<&0 4>&1 </dev/null >/dev/null 2>&1', "sh", *chromium_command(), *options],
            stdin=subprocess.PIPE,
            stdout=subprocess.PIPE,
            start_new_session=True,
        )
        try:
            yield browser
        finally:
            os.killpg(browser.pid, signal.SIGKILL)
            browser.wait()


def messages_from(pipe):
    """Each of Chromium's messages ends in a zero byte."""
    unread = bytearray()
    while chunk := pipe.read1():
        unread += chunk
        if b"\0" in chunk:
            *messages, unread = unread.split(b"\0")
            yield from map(json.loads, messages)
    sys.exit("Chromium has quit.")


class Tab:
    """This speaks Chromium's DevTools protocol."""

    def __init__(self, browser, address):
        self.commands = browser.stdin
        self.messages = messages_from(browser.stdout)
        self.address = address
        self.last_id = 0
        self.session = {}
        target = self.call("Target.createTarget", url="about:blank")
        self.session = self.call("Target.attachToTarget", flatten=True, **target)
        self.call("Page.enable")

    def call(self, method, **params):
        self.last_id += 1
        request = {"id": self.last_id, "method": method, "params": params, **self.session}
        self.commands.write(json.dumps(request).encode() + b"\0")
        self.commands.flush()
        return self.skip_to("id", self.last_id)["result"]

    def skip_to(self, key, value):
        for message in self.messages:
            if "error" in message:
                sys.exit(message["error"])
            if message.get(key) == value:
                return message

    def ask(self, expression):
        answer = self.call("Runtime.evaluate", expression=expression, returnByValue=True, awaitPromise=True)
        if "exceptionDetails" in answer:
            sys.exit(f"{expression}: {answer['result']['description']}")
        return answer["result"].get("value")

    def until(self, condition):
        deadline = time.monotonic() + LONGEST_WAIT_SECONDS
        while not self.ask(f"Boolean({condition})"):
            if time.monotonic() > deadline:
                sys.exit(f"This never came true: {condition}")
            time.sleep(0.02)

    def settle(self):
        self.ask("new Promise(done => requestAnimationFrame(() => requestAnimationFrame(done)))")

    def visit(self):
        self.call("Page.navigate", url=self.address)
        self.skip_to("method", "Page.frameNavigated")
        self.until("document.querySelector('.topics')")

    def press(self, *labels):
        for label in labels:
            self.until(f"canPress({label!r})")
            self.ask(f"button({label!r}).click()")
            self.settle()
