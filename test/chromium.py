"""Drives the built site in Chromium as a phone, for what Stet's page tests can't see. They skip to
the end of every animation, and their window doesn't widen to fit a page as a phone's does."""
import contextlib, functools, http.server, json, os, shutil, subprocess, tempfile, threading, time


class QuietFiles(http.server.SimpleHTTPRequestHandler):
    def log_message(self, *_):
        pass


class Phone:
    def __init__(self, browser, address):
        self.browser, self.address, self.count, self.unread = browser, address, 0, b""
        self.session = None
        target = self.call("Target.createTarget", url="about:blank")
        self.session = self.call("Target.attachToTarget", flatten=True, **target)["sessionId"]
        self.call("Emulation.setTouchEmulationEnabled", enabled=True)
        motion = {"name": "prefers-reduced-motion", "value": "no-preference"}
        self.call("Emulation.setEmulatedMedia", features=[motion])

    def call(self, method, **params):
        self.count += 1
        request = {"id": self.count, "method": method, "params": params}
        if self.session:
            request["sessionId"] = self.session
        os.write(self.browser.stdin.fileno(), json.dumps(request).encode() + b"\0")
        while True:
            while b"\0" not in self.unread:
                more = os.read(self.browser.stdout.fileno(), 1 << 16)
                assert more, "Chromium has gone"
                self.unread += more
            message, self.unread = self.unread.split(b"\0", 1)
            reply = json.loads(message)
            if reply.get("id") == self.count:
                if "error" in reply:
                    raise RuntimeError(reply["error"])
                return reply["result"]

    def run(self, script):
        reply = self.call("Runtime.evaluate", expression=script, returnByValue=True, awaitPromise=True)
        assert "exceptionDetails" not in reply, reply
        return reply["result"].get("value")

    def wait_for(self, condition):
        deadline = time.monotonic() + 60
        while time.monotonic() < deadline:
            # A page that's being replaced can't answer.
            with contextlib.suppress(RuntimeError):
                if self.run(f"!!({condition})"):
                    return
            time.sleep(0.02)
        raise AssertionError(f"never true: {condition}")

    def load(self, method, **params):
        self.run("window.isOld = true")
        self.call(method, **params)
        self.wait_for("!window.isOld && document.readyState == 'complete' && document.querySelector('.date')")

    def open(self, width, height, save):
        self.call("Emulation.setDeviceMetricsOverride", width=width, height=height, deviceScaleFactor=1, mobile=True)
        self.load("Page.navigate", url=f"{self.address}/?blank")
        self.run(f"localStorage.setItem('kindly-resend-page-two', {json.dumps(json.dumps(save))})")
        self.load("Page.navigate", url=self.address)

    def click(self, label):
        self.run(f"{control(label)}.click()")

    def tap(self, label):
        """Touches the screen where the control is now, without scrolling to it."""
        point = self.run(f"""(box => ({{
          x: box.x + box.width / 2 - visualViewport.offsetLeft,
          y: box.y + box.height / 2 - visualViewport.offsetTop,
        }}))({control(label)}.getBoundingClientRect())""")
        self.call("Input.dispatchTouchEvent", type="touchStart", touchPoints=[point])
        self.call("Input.dispatchTouchEvent", type="touchEnd", touchPoints=[])

    def text(self, selector):
        return self.run(f"document.querySelector('{selector}').textContent")


def control(label):
    return f"""[...document.querySelectorAll('button, input')].find(it =>
      (it.ariaLabel ?? (it.labels[0] ?? it).textContent) == {json.dumps(label)})"""


@contextlib.contextmanager
def open_phone():
    server = http.server.ThreadingHTTPServer(
        ("127.0.0.1", 0), functools.partial(QuietFiles, directory=os.environ["SITE"]))
    threading.Thread(target=server.serve_forever, daemon=True).start()
    program = os.environ.get("CHROME_PATH") or shutil.which("chromium") or shutil.which("chrome")
    with tempfile.TemporaryDirectory(ignore_cleanup_errors=True) as profile:
        # Chromium takes its orders on descriptor 3 and answers on 4. Its sandbox won't run as root.
        flags = ["--headless", "--remote-debugging-pipe", "--disable-background-networking", f"--user-data-dir={profile}"]
        flags += ["--no-sandbox"] if os.getuid() == 0 else []
        browser = subprocess.Popen(
            ["sh", "-c", 'exec "$@" 3<&0 4>&1 >/dev/null 2>&1', "sh", program, *flags],
            stdin=subprocess.PIPE, stdout=subprocess.PIPE)
        try:
            yield Phone(browser, f"http://127.0.0.1:{server.server_port}")
        finally:
            browser.terminate()
            browser.wait()
