#!/usr/bin/env python3
"""Checks that no text is under 9 pixels in any window of at least 568 by 320.

A page test can't read a font's size, so this asks Chromium, through its debugging pipe.
"""
import fcntl, functools, http.server, itertools, json, os, shutil, subprocess, sys, tempfile
import threading

WIDTHS = [568, 640, 800, 844, 899, 900, 959, 960, 1000, 1280, 1920]
HEIGHTS = [320, 360, 390, 400, 599, 600, 640, 800, 1200]

# The page shows its controls while it waits for a GPU, so it's left waiting.
NO_GPU_YET = "Object.defineProperty(navigator, 'gpu', { value: { requestAdapter: () => new Promise(() => {}) } })"

HELPERS = """
const frame = () => new Promise(requestAnimationFrame);
const click = async selector => {
  while (!document.querySelector(selector)) await frame();
  document.querySelector(selector).click();
};
const smallestText = async () => {
  await frame();
  await frame();
  const sizes = [], texts = document.createTreeWalker(document.body, NodeFilter.SHOW_TEXT);
  while (texts.nextNode()) {
    const { data, parentElement } = texts.currentNode;
    if (data.trim() && parentElement.checkVisibility())
      sizes.push([parseFloat(getComputedStyle(parentElement).fontSize), data]);
  }
  return sizes.reduce((a, b) => (b[0] < a[0] ? b : a));
};
"""


class Browser:
    def __init__(self, program, profile):
        (their_input, commands), (replies, their_output) = os.pipe(), os.pipe()

        # Chromium reads descriptor 3 and writes 4.
        def connect():
            ends = [fcntl.fcntl(end, fcntl.F_DUPFD, 10) for end in (their_input, their_output)]
            os.dup2(ends[0], 3)
            os.dup2(ends[1], 4)

        flags = ["--headless", "--disable-gpu", "--remote-debugging-pipe", f"--user-data-dir={profile}"]
        if os.geteuid() == 0:
            flags.append("--no-sandbox")  # Chromium won't start as root without it.
        self.process = subprocess.Popen(
            [program, *flags], preexec_fn=connect, close_fds=False, stderr=subprocess.DEVNULL
        )
        os.close(their_input)
        os.close(their_output)
        self.commands, self.replies = open(commands, "wb", 0), open(replies, "rb")
        self.ids, self.tab = itertools.count(1), {}
        target = self.call("Target.createTarget", url="about:blank")
        self.tab = self.call("Target.attachToTarget", flatten=True, **target)

    def call(self, method, **params):
        id = next(self.ids)
        self.commands.write(json.dumps({"id": id, "method": method, "params": params, **self.tab}).encode() + b"\0")
        return self.wait_for(lambda message: message.get("id") == id)["result"]

    def wait_for(self, is_wanted):
        while True:
            message = json.loads(b"".join(iter(lambda: self.replies.read(1) or b"\0", b"\0")))
            if is_wanted(message):
                return message

    def run(self, script):
        reply = self.call("Runtime.evaluate", expression=script, awaitPromise=True, returnByValue=True)
        assert "exceptionDetails" not in reply, reply
        return reply["result"].get("value")

    def visit(self, address):
        self.call("Page.enable")
        self.call("Page.addScriptToEvaluateOnNewDocument", source=NO_GPU_YET)
        self.call("Page.navigate", url=address)
        self.wait_for(lambda message: message.get("method") == "Page.loadEventFired")
        self.run(HELPERS)

    def resize(self, width, height):
        self.call("Emulation.setDeviceMetricsOverride", width=width, height=height, deviceScaleFactor=1, mobile=False)

    def close(self):
        self.commands.close()
        self.process.wait()


class QuietFiles(http.server.SimpleHTTPRequestHandler):
    def log_message(self, *_):
        pass


def find_small_text(browser):
    # That's an unknown, which has all five jars.
    browser.run("click('.mixture').then(() => click('[role=menuitemradio]:last-of-type'))")
    for opener in [".mixture", "[role=tab]:last-of-type", "[aria-label=Help]"]:
        browser.run(f"click('{opener}')")
        for width, height in itertools.product(WIDTHS, HEIGHTS):
            browser.resize(width, height)
            size, text = browser.run("smallestText()")
            if size < 9:
                yield f"At {width} by {height}, {text!r} is {size:.2f} pixels."


def main():
    program = os.environ.get("CHROME_PATH") or shutil.which("chromium") or shutil.which("google-chrome")
    if not program:
        with open(os.environ["SKIP_FILE"], "w") as reason:
            reason.write("There's no Chromium.")
        return

    files = functools.partial(QuietFiles, directory=os.environ["SITE"])
    server = http.server.ThreadingHTTPServer(("127.0.0.1", 0), files)
    threading.Thread(target=server.serve_forever, daemon=True).start()
    with tempfile.TemporaryDirectory(ignore_cleanup_errors=True) as profile:
        browser = Browser(program, profile)
        try:
            browser.visit(f"http://127.0.0.1:{server.server_port}/")
            faults = list(dict.fromkeys(find_small_text(browser)))
        finally:
            browser.close()

    if faults:
        sys.exit("\n".join(faults))


if __name__ == "__main__":
    main()
