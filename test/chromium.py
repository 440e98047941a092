"""Plays the built site in a real Chromium, for what Stet's test tabs don't have: a back/forward
cache, and a graphics process that can be restarted. The scripts beside this file import it."""

import functools
import http.server
import json
import os
import select
import shutil
import signal
import subprocess
import sys
import tempfile
import threading
import time
import traceback

# Nothing waits this long unless it's going to fail.
PATIENCE_SECONDS = 30


class QuietHandler(http.server.SimpleHTTPRequestHandler):
    def log_message(self, *_):
        pass


class Browser:
    """A fresh browser, which takes DevTools commands through a pipe."""

    def __init__(self, program, site):
        self.site = site
        self.profile = tempfile.mkdtemp()
        self.last_id = 0
        self.unread = b""

        # A GPU rounds colors differently from one picture to the next. Without one, there's still a
        # graphics process to restart.
        flags = ["--headless", "--remote-debugging-pipe", f"--user-data-dir={self.profile}",
                 "--disable-background-networking", "--mute-audio",
                 "--disable-gpu", "--disable-gpu-process-crash-limit"]
        if os.environ.get("STET_NO_BROWSER_SANDBOX"):
            flags.append("--no-sandbox")

        # Chromium reads its commands from descriptor 3, and answers on 4.
        self.process = subprocess.Popen(
            ["sh", "-c", 'exec "$@" 3<&0 4>&1 </dev/null >/dev/null 2>&1', "sh", program, *flags],
            stdin=subprocess.PIPE, stdout=subprocess.PIPE, bufsize=0, start_new_session=True)

    def send(self, method, session=None, **params):
        self.last_id += 1
        command = {"id": self.last_id, "method": method, "params": params}
        if session:
            command["sessionId"] = session
        self.process.stdin.write(json.dumps(command).encode() + b"\0")
        while (reply := self.next_message()).get("id") != self.last_id:
            pass
        if "error" in reply:
            raise RuntimeError(f"{method}: {reply['error']}")
        return reply["result"]

    def next_message(self):
        while b"\0" not in self.unread:
            is_ready = select.select([self.process.stdout], [], [], PATIENCE_SECONDS)[0]
            more = self.process.stdout.read(1 << 16) if is_ready else b""
            assert more, "Chromium has stopped answering"
            self.unread += more
        message, self.unread = self.unread.split(b"\0", 1)
        return json.loads(message)

    def close(self):
        os.killpg(self.process.pid, signal.SIGKILL)
        self.process.wait()
        shutil.rmtree(self.profile, ignore_errors=True)


class Tab:
    """A tab of 1280 by 800. It has reduced motion, so that the pond holds still."""

    def __init__(self, browser, address):
        self.browser = browser
        target = browser.send("Target.createTarget", url="about:blank")["targetId"]
        self.session = browser.send("Target.attachToTarget", targetId=target, flatten=True)["sessionId"]
        self.send("Emulation.setDeviceMetricsOverride", width=1280, height=800, deviceScaleFactor=1, mobile=False)
        self.send("Emulation.setEmulatedMedia", features=[{"name": "prefers-reduced-motion", "value": "reduce"}])
        self.load(address)

    def send(self, method, **params):
        return self.browser.send(method, self.session, **params)

    def run(self, script):
        reply = self.send("Runtime.evaluate", expression=script, awaitPromise=True, returnByValue=True)
        if "exceptionDetails" in reply:
            raise RuntimeError(reply["result"].get("description"))
        return reply["result"].get("value")

    def wait_until(self, script):
        def holds():
            try:
                return self.run(f"Boolean({script})")
            except RuntimeError:  # The tab is between two pages.
                return False

        expect(holds, True, script)
        self.settle()

    def settle(self):
        self.run("new Promise(done => requestAnimationFrame(() => requestAnimationFrame(done)))")

    def open_page(self, method, **params):
        self.run("window.isEarlierPage = true")
        self.send(method, **params)
        self.wait_until("!window.isEarlierPage && location.search && document.querySelector('#pond')")

    def load(self, address):
        self.open_page("Page.navigate", url=self.browser.site + address)

    def reload(self):
        self.open_page("Page.reload")

    def go(self, steps):
        """Goes Forward, or Back if `steps` is negative."""
        index = self.run("navigation.currentEntry.index")
        self.run(f"setTimeout(() => history.go({steps}))")
        self.wait_until(f"navigation.currentEntry.index == {index + steps} && document.querySelector('#pond')")

    def press(self, keys):
        for key in keys:
            for kind in ["keyDown", "keyUp"]:
                self.send("Input.dispatchKeyEvent", type=kind, key=key, windowsVirtualKeyCode=ord(key.upper()))
        self.settle()

    def click(self, selector):
        self.run(f"document.querySelector({json.dumps(selector)}).click()")
        self.settle()

    def choose_pond(self, address):
        """Unlike `load`, this stays in the same page."""
        self.click("[aria-label=Ponds]")
        self.click(f"dialog a[href$='{address}']")

    def texts(self, selector):
        return self.run(f"[...document.querySelectorAll({json.dumps(selector)})].map(it => it.textContent)")

    def address(self):
        return self.run("location.search")

    def charms_cast(self):
        return self.texts(".spellbook .words")


def expect(question, wanted, what=""):
    """Fails unless `question()` comes to give `wanted`."""
    deadline = time.monotonic() + PATIENCE_SECONDS
    while (found := question()) != wanted:
        assert time.monotonic() < deadline, f"wanted {wanted}, but found {found} {what}"
        time.sleep(0.05)


def run_tests(*tests):
    """Gives each test a browser of its own, and exits with 1 if any of them fails."""
    program = os.environ.get("CHROME") or os.environ.get("CHROME_PATH") or shutil.which("chromium")
    assert program, "put chromium on PATH, or set CHROME_PATH"
    handler = functools.partial(QuietHandler, directory=os.environ["SITE"])
    server = http.server.ThreadingHTTPServer(("127.0.0.1", 0), handler)
    threading.Thread(target=server.serve_forever, daemon=True).start()
    has_failed = False
    for test in tests:
        browser = Browser(program, f"http://127.0.0.1:{server.server_port}/")
        try:
            test(browser)
            print(f"passed: {test.__name__}", flush=True)
        except Exception:
            has_failed = True
            print(f"failed: {test.__name__}\n{traceback.format_exc()}", flush=True)
        finally:
            browser.close()
    sys.exit(int(has_failed))
