#!/usr/bin/env python3
"""Presses Back in a real Chromium, which wakes the old page just as it was left.

A page test can't do this, since its Back always loads the page afresh.
"""
import functools
import http.server
import json
import os
import shutil
import signal
import subprocess
import tempfile
import threading
import time


class Chromium:
    """One tab on a first visit, driven through the DevTools pipe."""

    def __enter__(self):
        self.profile = tempfile.TemporaryDirectory(ignore_cleanup_errors=True)
        program = os.environ.get("CHROME") or os.environ.get("CHROME_PATH") or shutil.which("chromium")

        # Chromium reads its commands from descriptor 3, and answers on 4.
        self.process = subprocess.Popen(
            ["sh", "-c", 'exec "$@" 3<&0 4>&1 </dev/null >/dev/null 2>&1', "sh", program,
             "--headless", "--no-sandbox", "--remote-debugging-pipe", "--window-size=1400,1000",
             f"--user-data-dir={self.profile.name}"],
            stdin=subprocess.PIPE, stdout=subprocess.PIPE)
        self.last_id, self.unread, self.session = 0, b"", {}
        target = self.send("Target.createTarget", url="about:blank")
        self.session = self.send("Target.attachToTarget", flatten=True, **target)
        return self

    def __exit__(self, *_):
        # It quits when its pipe closes.
        self.process.stdin.close()
        self.process.wait()
        self.profile.cleanup()

    def send(self, method, **params):
        self.last_id += 1
        command = {"id": self.last_id, "method": method, "params": params, **self.session}
        self.process.stdin.write(json.dumps(command).encode() + b"\0")
        self.process.stdin.flush()
        while True:
            while b"\0" not in self.unread:
                more = self.process.stdout.read1()
                assert more, "Chromium has gone"
                self.unread += more
            message, self.unread = self.unread.split(b"\0", 1)
            reply = json.loads(message)
            if reply.get("id") == self.last_id:
                return reply.get("result", {})

    def run(self, script):
        return self.send("Runtime.evaluate", expression=script, returnByValue=True).get("result", {}).get("value")

    def expect(self, script, wanted):
        deadline = time.monotonic() + 20
        while (found := self.run(script)) != wanted:
            assert time.monotonic() < deadline, f"{script} is {found}, and not {wanted}"
            time.sleep(0.05)

    def expect_texts(self, selector, wanted):
        self.expect(f"[...document.querySelectorAll('{selector}')].map(it => it.textContent)", wanted)

    def click(self, *labels):
        for label in labels:
            button = f"[...document.querySelectorAll('button')].find(it => it.textContent == {json.dumps(label)})"
            self.expect(f"!!{button}", True)
            self.run(f"{button}.click()")

    def load(self, method, **params):
        self.run("window.wasLeft = true")
        self.send(method, **params)
        self.expect("!window.wasLeft && !!document.querySelector('main') && !location.search", True)

    def visit(self, address):
        self.load("Page.navigate", url=address)

    def reload(self):
        self.load("Page.reload")

    def go(self, pages):
        """Goes Back or Forward, and fails unless that wakes a page that was left."""
        began = self.run("performance.timeOrigin")
        self.run(f"window.wasLeft = true; history.go({pages})")
        self.expect(f"window.wasLeft && performance.timeOrigin != {began}", True)

    def add(self, *titles):
        for title in titles:
            self.click("Explore", title, "Add to evening")

    def expect_listed(self, names):
        self.click("Evening")
        self.expect_texts(".entry .name", names)

    def expect_asked(self, count):
        self.expect("[...document.querySelectorAll('.score b')].map(it => it.textContent.split(' of ')[1])",
                    [str(count)] * 2)

    def link_to(self, title):
        self.click("Explore", title)
        self.expect("!!localStorage['offside-setup-a']", True)
        return self.run("location.origin + '/?setup=' + encodeURIComponent(localStorage['offside-setup-a'])")


def back_keeps_the_list(tab):
    link = tab.link_to("A blink late")
    tab.add("Miles off!")
    tab.visit(link)
    tab.add("A blink late", "Dead level", "Two wrongs")
    tab.go(-1)
    four = ["Miles off!", "A blink late", "Dead level", "Two wrongs"]
    tab.expect_listed(four)
    tab.add("Own half")
    tab.go(1)
    tab.expect_listed(four + ["Own half"])
    tab.reload()
    tab.expect_listed(four + ["Own half"])


def back_keeps_the_scores_and_the_run(tab):
    link = tab.link_to("A blink late")
    tab.click("Quiz", "Onside", "Next call")
    tab.visit(link)
    tab.click("Quiz", *["Onside", "Next call"] * 3)
    tab.go(-1)
    tab.expect_asked(4)
    tab.click("Onside")
    tab.reload()
    tab.click("Quiz")
    tab.expect_asked(5)

    tab.add(*["Dead level"] * 5)
    tab.click("Quiz", "Run the evening", "Skip")
    tab.visit(link)
    tab.click("Quiz", "Skip", "Skip")
    tab.go(-1)
    tab.expect_texts("#call-number", ["Call 4 of 5"])


class QuietHandler(http.server.SimpleHTTPRequestHandler):
    def log_message(self, *_):
        pass


if __name__ == "__main__":
    signal.alarm(180)
    handler = functools.partial(QuietHandler, directory=os.environ["SITE"])
    server = http.server.ThreadingHTTPServer(("127.0.0.1", 0), handler)
    threading.Thread(target=server.serve_forever, daemon=True).start()
    for case in [back_keeps_the_list, back_keeps_the_scores_and_the_run]:
        with Chromium() as tab:
            tab.visit(f"http://127.0.0.1:{server.server_port}/")
            case(tab)
