"""Opens the built site in Chromium, for what a page test can't do: colors, shapes, markup, crashes."""
import contextlib
import functools
import http.server
import json
import os
import shutil
import signal
import subprocess
import sys
import tempfile
import threading

TIME_LIMIT_SECONDS = 300

# This is where Stet puts the slot "bookmark" of the area :unsent.
BOOKMARK_KEY = "stet-account/:unsent/bookmark"

CLOSE, GO_ON = "[aria-label=Close]", "#outcome button"


def stance_of(letter):
    return "dare" if letter in "dD" else "wait"


class Page:
    """A tab, driven by the DevTools protocol over a pair of pipes."""

    def __init__(self, browser, address):
        self.browser = browser
        self.address = address
        self.unread = b""
        self.calls = 0
        self.session = {}
        target = self.call("Target.createTarget", url="about:blank")
        self.session = self.call("Target.attachToTarget", flatten=True, **target)
        self.call("Page.navigate", url=address)

    def call(self, method, **params):
        self.calls += 1
        request = {"id": self.calls, "method": method, "params": params, **self.session}
        self.browser.stdin.write(json.dumps(request).encode() + b"\0")
        self.browser.stdin.flush()
        while True:
            reply = self.receive()
            if reply.get("id") == self.calls:
                assert "error" not in reply, reply
                return reply["result"]

    def receive(self):
        while b"\0" not in self.unread:
            self.unread += self.browser.stdout.read1() or sys.exit("Chromium has stopped.")
        message, self.unread = self.unread.split(b"\0", 1)
        return json.loads(message)

    def run(self, function, *arguments):
        """Calls a JavaScript function in the page, and waits for its result."""
        code = f"({function})(...{json.dumps(arguments)})"
        reply = self.call("Runtime.evaluate", expression=code, awaitPromise=True, returnByValue=True)
        assert "exceptionDetails" not in reply, reply
        return reply["result"].get("value")

    def wait_for(self, selector):
        self.run(
            """async selector => {
              const deadline = Date.now() + 30000
              while (!document.querySelector(selector)) {
                if (Date.now() > deadline) throw Error(`Nothing matches ${selector}`)
                await new Promise(resume => setTimeout(resume, 5))
              }
            }""",
            selector,
        )

    def click(self, selector, until):
        self.run("selector => document.querySelector(selector).click()", selector)
        self.wait_for(until)

    def texts(self, selector):
        return self.run("it => [...document.querySelectorAll(it)].map(e => e.textContent)", selector)

    def resize(self, width, height):
        self.call("Emulation.setDeviceMetricsOverride", width=width, height=height, deviceScaleFactor=1, mobile=False)

    def emulate(self, media="screen", scheme="light", forced_colors="none", motion="no-preference"):
        """Each call sets all four, so any that's left out goes back to its default."""
        wishes = {"prefers-color-scheme": scheme, "forced-colors": forced_colors, "prefers-reduced-motion": motion}
        features = [{"name": name, "value": value} for name, value in wishes.items()]
        self.call("Emulation.setEmulatedMedia", media=media, features=features)

    def set_text_size(self, percent):
        """This is the browser's own setting, so a media query in rems follows it too."""
        size = 16 * percent // 100
        self.call("Page.setFontSizes", fontSizes={"standard": size})
        assert self.run("() => getComputedStyle(document.documentElement).fontSize") == f"{size}px"

    def open_after(self, letters, seed=1, is_lingering=False):
        """Each letter is a day on which the reader dared or waited, but a capital is a doubt."""
        picks, doubts = [], []
        for letter in letters:
            if letter.isupper():
                doubts.append({"day": len(picks), "stance": stance_of(letter)})
            else:
                picks.append(stance_of(letter))
        self.open_at({"seed": seed, "picks": picks, "doubts": doubts, "is_lingering": is_lingering})

    def open_at(self, bookmark):
        # The page keeps a second copy against crashes. It's left first, so that it can't write that.
        self.call("Page.navigate", url=self.address + "egg.svg")
        self.call("Storage.clearDataForOrigin", origin=self.address, storageTypes="local_storage,indexeddb")
        self.run("(key, text) => localStorage.setItem(key, text)", BOOKMARK_KEY, json.dumps(bookmark))
        self.call("Page.navigate", url=self.address)
        self.wait_for(".toolbar" if bookmark else ".cover")

    def reload(self):
        # Leaving first makes sure that the toolbar which is waited for is the new page's.
        self.call("Page.navigate", url=self.address + "egg.svg")
        self.call("Page.navigate", url=self.address)
        self.wait_for(".toolbar")

    def choose(self, letter):
        self.click(f"#choose-{stance_of(letter)}", until="#outcome")

    def go_on(self):
        self.click(GO_ON, until=".choices, .guesses")

    def guess(self):
        self.click(".guess", until="#reprint")

    def open_words_taken(self):
        self.click(".toolbar > button", until="dialog[open]")

    def close_words_taken(self):
        self.click(CLOSE, until="body:not(:has(dialog))")

    def ask_to_start_over(self):
        self.click("[aria-label='Start over']", until="dialog[open]")


class QuietFiles(http.server.SimpleHTTPRequestHandler):
    def log_message(self, *_):
        pass


def find_chromium():
    names = ["chrome-headless-shell", "chromium", "chromium-browser", "google-chrome"]
    found = [os.environ.get("CHROME"), os.environ.get("CHROME_PATH"), *map(shutil.which, names)]
    return next(filter(None, found), None) or sys.exit("This needs Chromium. Set CHROME_PATH.")


@contextlib.contextmanager
def open_device(has_mouse=False):
    """Serves the site, and gives a function that starts Chromium on it, always with one profile."""
    signal.signal(signal.SIGALRM, lambda *_: sys.exit("The script ran out of time."))
    signal.alarm(TIME_LIMIT_SECONDS)
    files = functools.partial(QuietFiles, directory=os.environ["SITE"])
    server = http.server.ThreadingHTTPServer(("127.0.0.1", 0), files)
    threading.Thread(target=server.serve_forever, daemon=True).start()

    with tempfile.TemporaryDirectory(ignore_cleanup_errors=True) as profile:
        yield lambda: run_chromium(profile, f"http://127.0.0.1:{server.server_port}/", has_mouse)


@contextlib.contextmanager
def run_chromium(profile, address, has_mouse):
    """It ends by being killed, along with its helpers, so it has no chance to save anything."""
    # Chromium wants its pipes as files 3 and 4. It opens no page but this project's own.
    command = ["sh", "-c", 'exec "$@" 3<&0 4>&1 >/dev/null 2>&1', "sh", find_chromium()]
    flags = ["--headless", "--no-sandbox", "--disable-background-networking"]
    flags += ["--remote-debugging-pipe", f"--user-data-dir={profile}"]
    if has_mouse:
        flags += ["--blink-settings=primaryHoverType=2,primaryPointerType=4"]
    pipes = {"stdin": subprocess.PIPE, "stdout": subprocess.PIPE}
    browser = subprocess.Popen(command + flags, start_new_session=True, **pipes)
    try:
        yield Page(browser, address)
    finally:
        os.killpg(browser.pid, signal.SIGKILL)
        browser.wait()


@contextlib.contextmanager
def open_page(has_mouse=False):
    with open_device(has_mouse) as start_browser, start_browser() as page:
        yield page
