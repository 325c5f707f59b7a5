#!/usr/bin/env python3
"""Measures the postmarks of the built page in dark and light high contrast.

A page test can't force colours, so this drives Chromium itself.
"""
import base64
import functools
import http.server
import json
import os
import shutil
import signal
import subprocess
import sys
import tempfile
import threading
import time

sys.dont_write_bytecode = True
from screenshots import contrast, read_png

LEAST_CONTRAST = 4.5

# A postcard's postmark is so small that at its own size no pixel is all ink.
MAGNIFICATION = 4


class Tab:
    """Speaks Chromium's DevTools protocol, which it reads from file 3 and writes to file 4."""

    def __init__(self, url, profile):
        program = os.environ.get("CHROME_PATH") or os.environ.get("CHROME") or shutil.which("chromium")
        flags = ["--headless", "--no-sandbox", "--remote-debugging-pipe", f"--user-data-dir={profile}"]
        self.chromium = subprocess.Popen(
            ["sh", "-c", 'exec "$@" 3<&0 4>&1 >/dev/null 2>&1', "sh", program, *flags],
            stdin=subprocess.PIPE,
            stdout=subprocess.PIPE,
        )
        self.url, self.session, self.unread = url, {}, b""
        target = self.call("Target.createTarget", url="about:blank")
        self.session = self.call("Target.attachToTarget", flatten=True, **target)
        self.call("Page.enable")
        self.call("Emulation.setDeviceMetricsOverride", width=1280, height=800, deviceScaleFactor=1, mobile=False)

    def call(self, method, **params):
        request = {"id": 1, "method": method, "params": params, **self.session}
        self.chromium.stdin.write(json.dumps(request).encode() + b"\0")
        self.chromium.stdin.flush()
        while True:
            while b"\0" not in self.unread:
                more = self.chromium.stdout.read1()
                assert more, "Chromium has gone"
                self.unread += more
            message, self.unread = self.unread.split(b"\0", 1)
            reply = json.loads(message)
            if "id" in reply:
                assert "result" in reply, reply
                return reply["result"]

    def run(self, script):
        reply = self.call("Runtime.evaluate", expression=script, returnByValue=True)
        assert "exceptionDetails" not in reply, reply
        return reply["result"].get("value")

    def wait_for(self, selector):
        while not self.run(f"document.querySelector({selector!r}) != null"):
            time.sleep(0.05)

    def click(self, selector):
        self.wait_for(selector)
        self.run(f"document.querySelector({selector!r}).click()")

    def open(self, save):
        source = f"localStorage.progress = {json.dumps(save)!r}; localStorage.instructed = true"
        script = self.call("Page.addScriptToEvaluateOnNewDocument", source=source)
        self.call("Page.navigate", url=self.url)
        self.wait_for(".van")
        self.call("Page.removeScriptToEvaluateOnNewDocument", **script)

    def force_colours(self, scheme):
        features = {"forced-colors": "active", "prefers-color-scheme": scheme, "prefers-reduced-motion": "reduce"}
        self.call("Emulation.setEmulatedMedia", features=[{"name": k, "value": v} for k, v in features.items()])

    def close(self):
        self.session = {}
        self.call("Browser.close")
        self.chromium.wait()


# Leaves just the words of a picture showing, so that no ring or stamp can lend them its contrast.
FIND_WORDS = """(picture => {
  picture.scrollIntoView({ block: "center" })
  for (const shape of picture.querySelectorAll(":not(g, text)")) shape.style.visibility = "hidden"
  const { x, y, width, height } = picture.getBoundingClientRect()
  const words = [...picture.querySelectorAll("text")].filter(it => it.textContent.trim()).map(it => {
    const box = it.getBoundingClientRect()
    return [it.textContent, { x: box.x - x, y: box.y - y, width: box.width, height: box.height }]
  })
  return [{ x: x + scrollX, y: y + scrollY, width, height }, words]
})"""


def read_postmarks(tab, part):
    """Gives each postmark in a part of the page, with a "?" for whatever is too faint to read."""
    selector = f"{part} svg:has(text)"
    tab.wait_for(selector)
    pictures, postmarks = f"document.querySelectorAll({selector!r})", []
    for at in range(tab.run(f"{pictures}.length")):
        clip, words = tab.run(f"{FIND_WORDS}({pictures}[{at}])")
        shot = tab.call("Page.captureScreenshot", clip={**clip, "scale": MAGNIFICATION})
        rows = read_png(base64.b64decode(shot["data"]))
        date, year, *town = [
            text if contrast(rows, {k: max(0, v * MAGNIFICATION) for k, v in box.items()}) >= LEAST_CONTRAST else "?"
            for text, box in words
        ]
        postmarks.append(f"{''.join(town)} {date} {year}")
    return postmarks


def postmarks_to_check(tab):
    """Gives where each one is, how it reads and how it should."""
    monday = [{"bag": ["room", "loam"]}, "fling", "fling", "fling"]
    tuesday = [{"bag": ["socks", "pike"]}, {"bag": ["gate", "samuel"]}]
    tab.open({"moves": monday, "earlier_stories": ["forty_souls"]})
    yield "the letter to Mother", read_postmarks(tab, ".in-hand"), ["PORTSMOUTH OC 13 1908"]

    # These three are on the other colours of paper.
    for slot, town in [(2, "OXFORD OC 12"), (3, "NETHERSALLOW OC 12"), (6, "LEEDS OC 13")]:
        tab.click(f".rack li:nth-child({slot}) button")
        yield f"the letter in slot {slot}", read_postmarks(tab, ".in-hand"), [f"{town} 1908"]

    tab.click(".books [role=tab]:last-child")
    for entry, towns in [
        ("first", ["NETHERSALLOW OC 12", "BATH OC 12", "NETHERSALLOW OC 12"]),
        ("last", ["COLDAMBRY DE 21", "HULL DE 21", "COLDAMBRY DE 22"]),
    ]:
        tab.click(f".books details:{entry}-of-type summary")
        yield f"the album's {entry} entry", read_postmarks(tab, "details[open]"), [f"{it} 1908" for it in towns]

    tab.click("[aria-label='How to play']")
    yield "the instructions' envelope", read_postmarks(tab, "dialog"), ["NETHERSALLOW OC 12 1908"]

    tab.open({"moves": monday + tuesday})
    tab.click("#fling")
    tab.click("dialog button:last-of-type")
    yield "the pouch", read_postmarks(tab, ".pouch"), ["NETHERSALLOW OC 13 1908"] * 2


class QuietHandler(http.server.SimpleHTTPRequestHandler):
    def log_message(self, *_):
        pass


def main():
    signal.alarm(180)
    handler = functools.partial(QuietHandler, directory=os.environ["SITE"])
    server = http.server.ThreadingHTTPServer(("127.0.0.1", 0), handler)
    threading.Thread(target=server.serve_forever, daemon=True).start()

    faults = []
    with tempfile.TemporaryDirectory(ignore_cleanup_errors=True) as profile:
        tab = Tab(f"http://127.0.0.1:{server.server_port}/", profile)
        for scheme in ["dark", "light"]:
            tab.force_colours(scheme)
            assert tab.run("matchMedia('(forced-colors: active)').matches")
            for place, read, expected in postmarks_to_check(tab):
                if read != expected:
                    faults.append(f"In {scheme} high contrast, {place} reads {read}, and not {expected}.")
        tab.close()
    sys.exit("\n".join(faults) or None)


main()
