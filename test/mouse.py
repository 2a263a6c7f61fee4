#!/usr/bin/env python3
"""Checks the two things about the mouse that a page test can't: a drag with the right button, and
the color that a style sheet gives to what's pointed at. It drives Chromium, on the built site
that `stet test --scripts` names in SITE.
"""

import functools
import http.server
import json
import os
import shutil
import subprocess
import tempfile
import threading

RINGS = {
    "left": ".handle.left .ring:not(.outline)",
    "right": ".handle.right .ring:not(.outline)",
}
PURPLE, LIGHT_PURPLE = "rgb(109, 75, 196)", "rgb(150, 119, 230)"
BUTTON_MASKS = {"none": 0, "left": 1, "right": 2}


class Tab:
    """A page in a Chromium of its own, which takes commands on descriptor 3 and answers on 4."""

    def __init__(self, profile):
        names = [os.environ.get("CHROME_PATH", ""), "chromium", "chromium-browser", "google-chrome"]
        program = next(filter(None, map(shutil.which, names)))
        flags = ["--headless", "--no-sandbox", "--remote-debugging-pipe"]
        flags.append(f"--user-data-dir={profile}")
        self.browser = subprocess.Popen(
            ["sh", "-c", 'exec "$@" 3<&0 4>&1 >/dev/null 2>&1', "sh", program, *flags],
            stdin=subprocess.PIPE,
            stdout=subprocess.PIPE,
        )
        self.sent, self.session = 0, {}
        target = self.call("Target.createTarget", url="about:blank")
        self.session = self.call("Target.attachToTarget", **target, flatten=True)

    def call(self, method, **params):
        self.sent += 1
        command = {"id": self.sent, "method": method, "params": params} | self.session
        self.browser.stdin.write(json.dumps(command).encode() + b"\0")
        self.browser.stdin.flush()
        while True:
            message = b""
            while (byte := self.browser.stdout.read(1)) != b"\0":
                assert byte, "Chromium has gone"
                message += byte
            if (answer := json.loads(message)).get("id") == self.sent:
                return answer["result"]

    def close(self):
        self.browser.stdin.close()
        self.browser.wait()

    def evaluate(self, script):
        options = {"awaitPromise": True, "returnByValue": True}
        answer = self.call("Runtime.evaluate", expression=script, **options)
        assert "exceptionDetails" not in answer, answer
        return answer["result"].get("value")

    def ask(self, selector, question):
        return self.evaluate(f"(it => {question})(document.querySelector({json.dumps(selector)}))")

    def wait_frames(self, count):
        for _ in range(count):
            self.evaluate("new Promise(requestAnimationFrame)")

    def middle_of(self, selector):
        """Places are x + yj, in the window's pixels."""
        box = self.ask(selector, "it.getBoundingClientRect().toJSON()")
        return complex(box["x"] + box["width"] / 2, box["y"] + box["height"] / 2)

    def mouse(self, kind, place, button="none"):
        held = 0 if kind == "Released" else BUTTON_MASKS[button]
        self.call(
            "Input.dispatchMouseEvent",
            **{"type": f"mouse{kind}", "x": place.real, "y": place.imag},
            **{"button": button, "buttons": held, "clickCount": int(kind != "Moved")},
        )
        self.wait_frames(2)

    def drag(self, selector, button):
        """Drags 30 pixels to the right, and gives the piece time to follow before letting go."""
        start = self.middle_of(selector)
        self.mouse("Moved", start)
        self.mouse("Pressed", start, button)
        self.mouse("Moved", start + 30, button)
        self.wait_frames(20)
        self.mouse("Released", start + 30, button)


def open_at_rest(tab, address):
    """Makes the rivets snug, switches Dogs tug off, and waits until he and the camera are still."""
    laptop = {"width": 1366, "height": 768, "deviceScaleFactor": 1, "mobile": False}
    tab.call("Emulation.setDeviceMetricsOverride", **laptop)
    tab.call("Page.navigate", url=address)
    while not tab.ask("#stage", "it != null"):
        pass
    slide_to_zero = "(it.value = 0, it.dispatchEvent(new Event('input', {bubbles: true})))"
    tab.ask(".looseness input", slide_to_zero)
    tab.ask("[role=switch]", "it.click()")
    before = None
    while (now := tab.ask("#stage", "it.outerHTML")) != before:
        before = now
        tab.wait_frames(10)


def check_ring_colors(tab):
    for pointed in RINGS:
        tab.mouse("Moved", tab.middle_of(RINGS[pointed]) + 28j)
        tab.evaluate("document.getAnimations().forEach(it => it.finish())")
        for side, ring in RINGS.items():
            color = tab.ask(ring, "getComputedStyle(it).stroke")
            assert color == (LIGHT_PURPLE if side == pointed else PURPLE), (pointed, side, color)


def check_right_button(tab):
    """The left button goes second, to show that each drag could have moved its piece."""
    for piece, where in [
        (".dog.fifi .harness", "document.querySelector('.dog.fifi').getAttribute('transform')"),
        (".pins:last-child .pin:nth-child(3) .head", "localStorage.getItem('design')"),
        (RINGS["left"], "document.querySelector('.squeezer input').value"),
    ]:
        before = tab.evaluate(where)
        tab.drag(piece, "right")
        assert tab.evaluate(where) == before, f"the right button dragged {piece}"
        tab.drag(piece, "left")
        assert tab.evaluate(where) != before, f"the left button didn't drag {piece}"


class QuietFiles(http.server.SimpleHTTPRequestHandler):
    def log_message(self, *_):
        pass


def serve(folder):
    """Serves until this script ends, and returns the address."""
    files = functools.partial(QuietFiles, directory=folder)
    server = http.server.ThreadingHTTPServer(("127.0.0.1", 0), files)
    threading.Thread(target=server.serve_forever, daemon=True).start()
    return f"http://127.0.0.1:{server.server_port}/"


if __name__ == "__main__":
    with tempfile.TemporaryDirectory(ignore_cleanup_errors=True) as profile:
        tab = Tab(profile)
        try:
            open_at_rest(tab, serve(os.environ["SITE"]))
            check_ring_colors(tab)
            check_right_button(tab)
        finally:
            tab.close()
