"""Drives the built site in Chromium, with browser settings that Stet's own tests can't change."""

import contextlib
import functools
import http.server
import json
import os
import shutil
import subprocess
import tempfile
import threading
import time

USUAL_FONT = 16
SLOT = "room-in-the-photograph"

# Felix has a part from each sibling, which puts five people in the bar's news.
FOUR_GIFTS = ["not_picked", "lit_fuse", "signed_forms", "wore_cosy"]

# The page's own scripts don't see these.
HELPERS = """
const all = selector => [...document.querySelectorAll(selector)];
const frame = () => new Promise(requestAnimationFrame);

// The element is inside the window, and nothing lies over the middle of any of its edges.
const isClear = element => {
  const {left, right, top, bottom} = element.getBoundingClientRect();
  const [x, y] = [(left + right) / 2, (top + bottom) / 2];
  return [[x, top + 2], [x, bottom - 2], [left + 2, y], [right - 2, y]]
    .every(point => element.contains(document.elementFromPoint(...point)));
};

// Scrolls up and down, as a wheel could, until the element is clear. Returns whether it is.
const reach = element => {
  if (isClear(element)) return true;
  element.scrollIntoView({block: "center", behavior: "instant"});
  scrollTo(0, scrollY);
  const start = scrollY;
  for (let step = 0; step < innerHeight; step += 4) {
    for (const top of [start + step, start - step]) {
      scrollTo(0, top);
      if (isClear(element)) return true;
    }
  }
  return false;
};
"""


class Tab:
    def __init__(self, commands, replies, address):
        self.commands, self.replies, self.address = commands, replies, address
        self.unread, self.session = b"", {}
        self.last_click = (0, 0, 0)
        target = self.send("Target.createTarget", url="about:blank")
        self.session = self.send("Target.attachToTarget", flatten=True, **target)

    def send(self, method, **params):
        command = {"id": 1, "method": method, "params": params, **self.session}
        self.commands.write(json.dumps(command).encode() + b"\0")
        self.commands.flush()
        while True:
            while b"\0" not in self.unread:
                more = self.replies.read1()
                assert more, "Chromium has gone"
                self.unread += more
            text, self.unread = self.unread.split(b"\0", 1)
            reply = json.loads(text)
            if "id" in reply:
                assert "error" not in reply, reply
                return reply["result"]

    def run(self, function, *arguments):
        """Calls a JavaScript function, once the page has drawn what was last done to it."""
        call = f"await frame(); await frame(); return ({function})(...{json.dumps(arguments)})"
        reply = self.send(
            "Runtime.evaluate",
            expression=f"(async () => {{ {HELPERS} {call} }})()",
            awaitPromise=True,
            returnByValue=True,
        )
        assert "exceptionDetails" not in reply, (arguments, reply["exceptionDetails"])
        return reply["result"].get("value")

    def set_window(self, width, height, font=USUAL_FONT):
        """`font` is the size in the browser's settings. The zoom stays at 100%."""
        self.send("Page.setFontSizes", fontSizes={"standard": font})
        self.send(
            "Emulation.setDeviceMetricsOverride",
            width=width, height=height, deviceScaleFactor=1, mobile=False,
        )

    def open(self, hour="prologue", **gifts):
        """Opens a saved week, as in `open({"morning": "monday"}, felix=["drove"])`."""
        given = [{"part": part, "to": to} for to, parts in gifts.items() for part in parts]
        save = json.dumps({"record": {"hour": hour, "gifts": given}})
        self.visit("icon.svg", "svg")
        self.run("(slot, save) => localStorage.setItem(slot, save)", SLOT, save)
        self.visit("", ".desk")
        assert len(self.texts(".retold")) == len(given), "the save broke a rule"

    def visit(self, path, awaited):
        self.send("Page.navigate", url=self.address + path)
        self.run("async it => { while (!all(it).length) await frame() }", awaited)

    def texts(self, selector):
        return self.run("it => all(it).map(each => each.innerText)", selector)

    def is_clear(self, selector):
        return self.run("it => isClear(all(it)[0])", selector)

    def click(self, selector):
        """Scrolls an element clear of the bars, and clicks its middle with the mouse."""
        assert self.run("it => reach(all(it)[0])", selector), f"can't reach {selector}"
        box = self.run("it => all(it)[0].getBoundingClientRect().toJSON()", selector)
        x, y = box["x"] + box["width"] / 2, box["y"] + box["height"] / 2

        # Stet ignores a press that comes just after another in the same place.
        last_x, last_y, then = self.last_click
        if abs(x - last_x) < 60 and abs(y - last_y) < 60:
            time.sleep(max(0, then + 0.6 - time.monotonic()))
        for kind in ["mousePressed", "mouseReleased"]:
            self.send("Input.dispatchMouseEvent", type=kind, x=x, y=y, button="left", clickCount=1)
        self.last_click = (x, y, time.monotonic())

    def press_tab(self):
        for kind in ["rawKeyDown", "keyUp"]:
            self.send("Input.dispatchKeyEvent", type=kind, key="Tab", windowsVirtualKeyCode=9)


class QuietFiles(http.server.SimpleHTTPRequestHandler):
    def log_message(self, *_):
        pass


@contextlib.contextmanager
def open_tab():
    """Serves the site that SITE names, and gives a tab in a new Chromium."""
    files = functools.partial(QuietFiles, directory=os.environ["SITE"])
    server = http.server.ThreadingHTTPServer(("127.0.0.1", 0), files)
    threading.Thread(target=server.serve_forever, daemon=True).start()
    program = os.environ.get("CHROME_PATH") or shutil.which("chromium")
    assert program, "put chromium on the PATH, or set CHROME_PATH"

    with tempfile.TemporaryDirectory(ignore_cleanup_errors=True) as profile:
        flags = ["--headless", "--remote-debugging-pipe", f"--user-data-dir={profile}"]
        if os.geteuid() == 0:
            flags.append("--no-sandbox")  # Chromium won't start as root without this.

        # Chromium reads its commands from descriptor 3, and replies on 4.
        command = ["sh", "-c", 'exec "$@" 3<&0 4>&1 >/dev/null 2>&1', "sh", program, *flags]
        with subprocess.Popen(command, stdin=subprocess.PIPE, stdout=subprocess.PIPE) as browser:
            try:
                address = f"http://127.0.0.1:{server.server_port}/"
                yield Tab(browser.stdin, browser.stdout, address)
            finally:
                browser.terminate()
