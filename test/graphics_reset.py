#!/usr/bin/env python3
"""Crashes Chromium's GPU process under the built page, which a page test can't do."""
import base64
import contextlib
import functools
import http.server
import json
import os
import pathlib
import shutil
import signal
import subprocess
import sys
import tempfile
import threading
import time

# A canvas is only lost if it's on a GPU, so these give Chromium one that's drawn in software.
FLAGS = """--headless --no-sandbox --remote-debugging-pipe --window-size=1000,800
  --disable-background-networking --force-prefers-reduced-motion --disable-gpu-process-crash-limit
  --enable-gpu --use-angle=swiftshader --enable-unsafe-swiftshader --ignore-gpu-blocklist
  --enable-gpu-rasterization""".split()

HELPERS = """
  window.press = label => [...document.querySelectorAll("button")]
    .find(button => button.textContent.trim() == label).click()
  window.canvases = () => [...document.querySelectorAll("canvas")]

  // The mean of each color in each cell of a 12 by 12 grid. It reads a copy, since reading a canvas
  // would move it off the GPU.
  window.glance = picture => {
    const { width, height } = picture
    const pen = new OffscreenCanvas(width, height).getContext("2d", { willReadFrequently: true })
    pen.drawImage(picture, 0, 0)
    return Array.from({ length: 144 }, (_, cell) => {
      const [left, top] = [cell % 12 * width / 12, Math.floor(cell / 12) * height / 12]
      const { data } = pen.getImageData(left, top, width / 12, height / 12)
      const means = [0, 0, 0, 0]
      data.forEach((value, i) => means[i % 4] += value * 4 / data.length)
      return means
    }).flat()
  }

  window.restored = 0
  document.addEventListener("contextrestored", () => restored += 1, true)
"""


class Tab:
    def __init__(self, chromium, url, downloads):
        self.chromium, self.downloads, self.sent, self.session = chromium, downloads, 0, None
        target = self.send("Target.createTarget", url=url)
        self.session = self.send("Target.attachToTarget", flatten=True, **target)
        self.send("Browser.setDownloadBehavior", behavior="allow", downloadPath=str(downloads))
        wait_for("the page loads", lambda: self.run("!!document.querySelector('#stage')"))
        self.run(HELPERS)

    def send(self, method, **params):
        self.sent += 1
        session = self.session if method.startswith("Runtime.") else {}
        message = {"id": self.sent, "method": method, "params": params, **session}
        self.chromium.stdin.write(json.dumps(message).encode() + b"\0")
        self.chromium.stdin.flush()
        while True:
            reply = json.loads(b"".join(iter(self.read_byte, b"\0")))
            if reply.get("id") == self.sent:
                assert "result" in reply and "exceptionDetails" not in reply["result"], reply
                return reply["result"]

    def read_byte(self):
        return self.chromium.stdout.read(1) or sys.exit("Chromium has stopped")

    def run(self, script):
        reply = self.send(
            "Runtime.evaluate", expression=script, awaitPromise=True, returnByValue=True, userGesture=True
        )
        return reply["result"].get("value")

    def take_portrait(self):
        """Leaves a portrait open, and returns what each canvas shows."""
        for label in ["Long", "Go down the slide"]:
            self.run(f"press('{label}')")
        wait_for("the trip ends", lambda: self.says("Rubbing on the plastic made static"))
        self.run("press('Touch the railing')")
        wait_for("there are three pictures", lambda: len(self.pictures()) == 3)
        pictures = self.pictures()
        assert all(min(picture[3::4]) > 250 for picture in pictures.values()), "a picture starts blank"
        return pictures

    def says(self, words):
        return words in self.run("document.body.textContent")

    def pictures(self):
        self.run("new Promise(done => requestAnimationFrame(() => requestAnimationFrame(done)))")
        return self.run("Object.fromEntries(canvases().map((it, i) => [it.id || i, glance(it)]))")

    def reset_graphics(self):
        self.run("restored = 0")
        self.send("Browser.crashGpuProcess")
        wait_for("every canvas is lost and restored", lambda: self.run("restored >= canvases().length"))

    def take_download(self):
        """The picture that Save picture gave, or None if the page said that it couldn't."""
        files = lambda: list(self.downloads.glob("*.png"))
        wait_for("Save picture answers", lambda: files() or self.says("couldn't be saved"))
        for file in files():
            png = base64.b64encode(file.read_bytes()).decode()
            file.unlink()
            blob = f"new Blob([Uint8Array.from(atob('{png}'), it => it.charCodeAt(0))])"
            return self.run(f"createImageBitmap({blob}).then(glance)")


@contextlib.contextmanager
def open_tab(url):
    names = [os.environ.get("CHROME_PATH"), os.environ.get("CHROME"), "chromium", "google-chrome"]
    program = next(name for name in names if name and shutil.which(name))
    with tempfile.TemporaryDirectory(ignore_cleanup_errors=True) as folder:
        # DevTools listens on file 3, and answers on file 4.
        command = ["sh", "-c", 'exec "$@" 3<&0 4>&1 >/dev/null 2>&1', "sh", program, *FLAGS]
        chromium = subprocess.Popen(
            command + [f"--user-data-dir={folder}/profile"], stdin=subprocess.PIPE, stdout=subprocess.PIPE
        )
        try:
            yield Tab(chromium, url, pathlib.Path(folder))
        finally:
            chromium.terminate()
            chromium.wait()


def wait_for(what, condition):
    deadline = time.monotonic() + 60
    while not condition():
        assert time.monotonic() < deadline, f"gave up waiting until {what}"
        time.sleep(0.1)


def look_alike(one, other):
    """Hair is smoothed a little differently with a GPU and without."""
    return all(abs(a - b) < 8 for a, b in zip(one, other, strict=True))


def pictures_come_back(tab, before):
    for _ in range(2):
        tab.reset_graphics()
        after = tab.pictures()
        changed = [name for name in before if not look_alike(before[name], after[name])]
        assert not changed, f"these pictures didn't come back: {changed}"
    tab.run("press('Save picture')")
    assert look_alike(tab.take_download(), before["portrait"]), "the saved picture isn't the portrait"


def no_blank_is_saved(tab, before, moment):
    """Presses Save picture at one moment of a reset, ahead of the page's own listeners."""
    if moment == "unnoticed":
        # The page is busy while the GPU goes, so it hasn't been told yet.
        busy = "for (const end = Date.now() + 1500; Date.now() < end;);"
        tab.run(f"setTimeout(() => {{ {busy} press('Save picture') }}, 100)")
        time.sleep(0.3)
    else:
        is_portrait = "event.target.id == 'portrait'"
        tab.run(f"document.addEventListener('{moment}', event => {is_portrait} && press('Save picture'), true)")
    tab.reset_graphics()
    saved = tab.take_download()
    assert saved is None or look_alike(saved, before["portrait"]), f"a blank was saved: {moment}"


class QuietHandler(http.server.SimpleHTTPRequestHandler):
    def log_message(self, *_):
        pass


def main():
    signal.signal(signal.SIGALRM, lambda *_: sys.exit("Chromium has hung"))
    signal.alarm(300)
    handler = functools.partial(QuietHandler, directory=os.environ["SITE"])
    server = http.server.ThreadingHTTPServer(("127.0.0.1", 0), handler)
    threading.Thread(target=server.serve_forever, daemon=True).start()
    url = f"http://127.0.0.1:{server.server_port}"
    for moment in ["unnoticed", "contextlost", "contextrestored"]:
        with open_tab(url) as tab:
            no_blank_is_saved(tab, tab.take_portrait(), moment)
    with open_tab(url) as tab:
        pictures_come_back(tab, tab.take_portrait())


if __name__ == "__main__":
    main()
