"""Drives the built page in Chromium's phone emulation.

A page test's tab has a desktop's viewport, however small it is. A phone's grows to take in whatever
sticks out of the page, and can then shift under a finger, so only this shows where a tap lands.
"""
import contextlib
import functools
import http.server
import json
import os
import shutil
import subprocess
import tempfile
import threading
import time

SITE = os.path.abspath(os.environ["SITE"])
CHROMIUM = os.environ.get("CHROME_PATH") or os.environ.get("CHROME") or shutil.which("chromium")


class QuietHandler(http.server.SimpleHTTPRequestHandler):
    def log_message(self, *_):
        pass


@contextlib.contextmanager
def open_phone(width, height, party):
    """Opens the page on a phone of this size, with this party saved."""
    handler = functools.partial(QuietHandler, directory=SITE)
    with (
        http.server.ThreadingHTTPServer(("127.0.0.1", 0), handler) as server,
        tempfile.TemporaryDirectory(ignore_cleanup_errors=True) as profile,
    ):
        threading.Thread(target=server.serve_forever, daemon=True).start()

        # Chromium takes its commands on descriptor 3, and answers on 4.
        command = [
            "sh", "-c", 'exec "$@" 3<&0 4>&1 >/dev/null 2>&1', "sh", CHROMIUM, "--headless",
            "--no-sandbox", "--remote-debugging-pipe", f"--user-data-dir={profile}",
        ]
        with subprocess.Popen(command, stdin=subprocess.PIPE, stdout=subprocess.PIPE) as chromium:
            try:
                phone = Phone(chromium, width, height)
                phone.visit(f"http://127.0.0.1:{server.server_port}/", party)
                yield phone
            finally:
                chromium.terminate()
                server.shutdown()


class Phone:
    def __init__(self, chromium, width, height):
        self.chromium, self.width, self.height = chromium, width, height
        self.unread, self.sent, self.session = b"", 0, {}
        tab = self.send("Target.createTarget", url="about:blank")
        self.session = self.send("Target.attachToTarget", flatten=True, **tab)
        self.send(
            "Emulation.setDeviceMetricsOverride",
            width=width, height=height, deviceScaleFactor=1, mobile=True,
        )
        self.send("Emulation.setTouchEmulationEnabled", enabled=True)

    def post(self, method, **params):
        self.sent += 1
        message = {"id": self.sent, "method": method, "params": params, **self.session}
        self.chromium.stdin.write(json.dumps(message).encode() + b"\0")
        self.chromium.stdin.flush()

    def send(self, method, **params):
        """Posts a command, and waits for its result."""
        self.post(method, **params)
        while True:
            while b"\0" not in self.unread:
                more = self.chromium.stdout.read1()
                assert more, "Chromium has gone"
                self.unread += more
            line, self.unread = self.unread.split(b"\0", 1)
            answer = json.loads(line)
            assert "error" not in answer, answer
            if answer.get("id") == self.sent:
                return answer["result"]

    def evaluate(self, script):
        answer = self.send("Runtime.evaluate", expression=script, returnByValue=True, awaitPromise=True)
        assert "exceptionDetails" not in answer, answer
        return answer["result"].get("value")

    def visit(self, address, party):
        self.send("Page.enable")
        self.send("Page.addScriptToEvaluateOnNewDocument", source=f"""
            localStorage.party = {json.dumps(json.dumps(party))};
            const label = button => button?.ariaLabel ?? button?.textContent.trim();
            window.button = name => [...document.querySelectorAll("button")].find(it => label(it) == name);
            window.pressed = [];
            addEventListener("click", event => pressed.push(label(event.target.closest("button"))), true);
            window.widest = 0;
            (function measure() {{
                widest = Math.max(widest, document.documentElement?.scrollWidth ?? 0);
                requestAnimationFrame(measure);
            }})();
        """)
        self.send("Page.navigate", url=address)
        self.tap("Your party")

    def texts(self, selector):
        return self.evaluate(f"[...document.querySelectorAll({json.dumps(selector)})].map(it => it.textContent)")

    def wait_for_animations(self):
        self.evaluate("""new Promise(requestAnimationFrame)
            .then(() => Promise.allSettled(document.getAnimations().map(it => it.finished)))""")

    def widest(self):
        """The most that the page's width has been, in any frame."""
        return self.evaluate("widest")

    def saved_party(self):
        return json.loads(self.evaluate("localStorage.party"))

    def place_of(self, label):
        """Where the middle of a button is on the glass, once it's there and has come to rest."""
        last = None
        for _ in range(200):
            place = self.evaluate(f"""(() => {{
                const box = window.button?.({json.dumps(label)})?.getBoundingClientRect(), view = visualViewport;
                return box && [
                    (box.x + box.width / 2 - view.offsetLeft) * view.scale,
                    (box.y + box.height / 2 - view.offsetTop) * view.scale,
                ];
            }})()""")
            if place and place == last:
                return place
            last = place
            time.sleep(0.1)
        raise AssertionError(f"there's no button at rest called {label!r}")

    def touch(self, kind, *points):
        self.send("Input.dispatchTouchEvent", type=kind, touchPoints=[{"x": x, "y": y} for x, y in points])

    def swipe(self, distance):
        """Scrolls down by about this much. The finger stops before it lifts, so nothing coasts."""
        # This is in the page's margin, but inside a dialog.
        x, y = 14, (self.height + distance) / 2
        self.touch("touchStart", (x, y))
        for step in range(1, 5):
            self.touch("touchMove", (x, y - distance * step / 4))
        time.sleep(0.15)
        self.touch("touchEnd")

    def tap(self, label):
        """Swipes a button into view if need be, and taps it for 80 ms, which has to press it."""
        reach = self.height * 0.8
        for _ in range(40):
            x, y = self.place_of(label)
            if 20 <= y <= self.height - 20:
                break
            self.swipe(max(-reach, min(reach, y - self.height / 2)))
        else:
            raise AssertionError(f"no swipe brings {label!r} into view")

        # Waiting for a busy page to answer would turn the tap into a long press.
        self.post("Input.dispatchTouchEvent", type="touchStart", touchPoints=[{"x": x, "y": y}])
        time.sleep(0.08)
        self.touch("touchEnd")
        pressed = self.evaluate("""(async () => {
            for (let tries = 0; tries < 100 && !pressed.length; tries++) await new Promise(go => setTimeout(go, 50));
            return pressed.splice(0);
        })()""")
        assert pressed == [label], f"a tap on {label!r} pressed {pressed}"
