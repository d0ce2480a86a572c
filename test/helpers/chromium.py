"""Drives the built site in Chromium, for scripts that need what Stet's test tabs can't set up."""
import contextlib
import functools
import http.server
import json
import os
import subprocess
import tempfile
import threading

# The page's timers and frames run only during `Tab.wait`, at four frames a second.
STEPPED_CLOCK = """{
  let now = 0, last_id = 0
  const due = new Map()
  const add = (time, run) => (due.set(++last_id, { time, run }), last_id)
  performance.now = () => now
  Object.defineProperty(Event.prototype, "timeStamp", { get: () => now })
  window.setTimeout = (run, delay = 0) => add(now + delay, run)
  window.requestAnimationFrame = run => add(now - (now % 250) + 250, () => run(now))
  window.clearTimeout = window.cancelAnimationFrame = id => due.delete(id)

  const settle = () => new Promise(done => scheduler.postTask(done, { priority: "background" }))
  window.pass_time = async milliseconds => {
    const end = now + milliseconds
    for (;;) {
      await settle()
      const [first] = [...due].sort((a, b) => a[1].time - b[1].time)
      if (!first || first[1].time > end) break
      due.delete(first[0])
      now = first[1].time
      first[1].run()
    }
    now = end
  }
}"""


BUTTON = """label => [...document.querySelectorAll("button, summary")]
  .find(it => (it.ariaLabel ?? it.textContent).startsWith(label))"""


KEY_CODES = {"Tab": 9, "Enter": 13}

# No page is this long.
FOOT = 10_000


class Files(http.server.SimpleHTTPRequestHandler):
    def log_message(self, *_):
        pass


@contextlib.contextmanager
def open_tab(address, width, height):
    """Opens the site in a new browser, with nothing saved, and waits until it has drawn something."""
    files = functools.partial(Files, directory=os.environ["SITE"])
    with (
        http.server.ThreadingHTTPServer(("127.0.0.1", 0), files) as server,
        tempfile.TemporaryDirectory(ignore_cleanup_errors=True) as profile,
        start(profile) as browser,
    ):
        threading.Thread(target=server.serve_forever, daemon=True).start()
        try:
            tab = Tab(browser)
            tab.resize(width, height)
            tab.send("Page.navigate", url=f"http://127.0.0.1:{server.server_port}{address}")
            tab.wait_for("main")
            yield tab
        finally:
            browser.terminate()
            server.shutdown()


def start(profile):
    program = os.environ.get("CHROME") or os.environ.get("CHROME_PATH") or "chromium"
    flags = ["--headless", "--remote-debugging-pipe", "--hide-scrollbars", f"--user-data-dir={profile}"]
    if os.geteuid() == 0:
        flags.append("--no-sandbox")  # Chromium won't start as root without this.

    # It takes commands on descriptor 3, and answers on 4.
    command = ["sh", "-c", 'exec "$@" 3<&0 4>&1 >/dev/null 2>&1', "sh", program, *flags]
    return subprocess.Popen(command, stdin=subprocess.PIPE, stdout=subprocess.PIPE)


class Tab:
    def __init__(self, browser):
        self.browser, self.unread, self.session = browser, b"", {}
        target = self.send("Target.createTarget", url="about:blank")
        self.session = self.send("Target.attachToTarget", **target, flatten=True)
        self.send("Page.enable")
        self.send("Page.addScriptToEvaluateOnNewDocument", source=STEPPED_CLOCK)

    def send(self, method, **params):
        """Sends one command of the DevTools protocol, and waits for its answer."""
        command = {"id": 1, "method": method, "params": params, **self.session}
        self.browser.stdin.write(json.dumps(command).encode() + b"\0")
        self.browser.stdin.flush()
        while True:
            while b"\0" not in self.unread:
                more = self.browser.stdout.read1()
                assert more, "Chromium has stopped"
                self.unread += more
            text, self.unread = self.unread.split(b"\0", 1)
            message = json.loads(text)
            if "id" in message:
                assert "error" not in message, f"{method}: {message['error']}"
                return message["result"]

    def run(self, function, *args):
        """Calls a JavaScript function in the page."""
        call = f"({function})(...{json.dumps(args)})"
        answer = self.send("Runtime.evaluate", expression=call, awaitPromise=True, returnByValue=True)
        assert "exceptionDetails" not in answer, f"{args}: {answer['result'].get('description')}"
        return answer["result"].get("value")

    def resize(self, width, height):
        self.send("Emulation.setDeviceMetricsOverride", width=width, height=height, deviceScaleFactor=1, mobile=False)
        # The page would otherwise hear of this only at the browser's next real frame.
        self.run("() => dispatchEvent(new Event('resize'))")

    def set_font_size(self, pixels):
        """Sets the browser's own font size, which is usually 16."""
        self.send("Page.setFontSizes", fontSizes={"standard": pixels})
        assert self.run("() => getComputedStyle(document.documentElement).fontSize") == f"{pixels}px"

    def add_touch_screen(self):
        self.send("Emulation.setTouchEmulationEnabled", enabled=True)

    def scroll_to(self, y):
        """Returns where the page stops, which is no further down than its foot."""
        return self.run("y => (scrollTo(0, y), scrollY)", y)

    def fill_storage(self):
        """Makes every save fail from now on."""
        self.run("() => { Storage.prototype.setItem = () => { throw new DOMException('', 'QuotaExceededError') } }")

    def wait(self, milliseconds):
        self.run("pass_time", milliseconds)

    def wait_for(self, selector):
        for _ in range(1000):
            if self.boxes(selector):
                return
            self.run("() => window.pass_time?.(250)")
        raise AssertionError(f"{selector} never showed")

    def boxes(self, selector):
        """The DOMRect of each match that's drawn."""
        return self.run(
            """selector => [...document.querySelectorAll(selector)].filter(it => it.checkVisibility())
                 .map(it => it.getBoundingClientRect().toJSON())""",
            selector,
        )

    def texts(self, selector):
        return self.run("selector => [...document.querySelectorAll(selector)].map(it => it.textContent)", selector)

    def spoken(self, selector):
        """The texts and buttons that a screen reader finds in the first match, each with any shortcut."""
        element = self.send("Runtime.evaluate", expression=f"document.querySelector({json.dumps(selector)})")
        found = []
        for node in self.send("Accessibility.queryAXTree", objectId=element["result"]["objectId"])["nodes"]:
            role, name = node["role"]["value"], node.get("name", {}).get("value")
            if not node["ignored"] and role in ["StaticText", "button"]:
                keys = [it["value"]["value"] for it in node["properties"] if it["name"] == "keyshortcuts"]
                found.append(" ".join([f"{name} button" if role == "button" else name, *keys]))
        return found

    def click(self, label):
        """Clicks the button whose name begins with this, even if it's covered."""
        self.run(f"label => ({BUTTON})(label).click()", label)
        self.wait(0)

    def touch(self, *path):
        """Puts a finger on the first of these points, slides it through the rest and lifts it."""
        for step, (x, y) in enumerate(path):
            kind = "touchMove" if step else "touchStart"
            self.send("Input.dispatchTouchEvent", type=kind, touchPoints=[{"x": x, "y": y}])
        self.send("Input.dispatchTouchEvent", type="touchEnd", touchPoints=[])
        self.wait(0)

    def tap(self, label):
        """Scrolls to a button, and touches whatever is then on top at its middle."""
        self.run(f"label => ({BUTTON})(label).scrollIntoView({{ block: 'center' }})", label)
        box = self.run(f"label => ({BUTTON})(label).getBoundingClientRect().toJSON()", label)
        self.touch((box["x"] + box["width"] / 2, box["y"] + box["height"] / 2))

    def press(self, key):
        """Presses a key of the keyboard, wherever the focus is."""
        event = {"key": key, "windowsVirtualKeyCode": KEY_CODES[key]}
        self.send("Input.dispatchKeyEvent", type="keyDown", text="\r" if key == "Enter" else "", **event)
        self.send("Input.dispatchKeyEvent", type="keyUp", **event)
        self.wait(0)

    def tab_to(self, label):
        """Presses Tab until the button whose name begins with this has the focus."""
        for _ in range(60):
            if self.run(f"label => ({BUTTON})(label) == document.activeElement", label):
                return
            self.press("Tab")
        raise AssertionError(f"Tab never reached {label}")
