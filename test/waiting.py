#!/usr/bin/env python3
"""Times the built page in Chromium. A page test can't, since its workers always take 10 ms."""
import base64, contextlib, functools, http.server, json, os, shutil, subprocess, tempfile
import threading, time

BUSY = "document.querySelector('.stage')?.ariaBusy != 'false'"


def flower(across, down):
    return dict(kind="flower", across=across, down=down, size=8, count=24, point=30, heart=25)


# Eight flowers of 24 petals, whose pattern takes many seconds.
SLOW = dict(
    frame=dict(outline="panel", width=900, tallness=100, border=0),
    motifs=[flower(across, down) for down in (20, 50, 80) for across in (20, 50, 80)][:8],
    limits=dict(skill="expert"),
)


class Files(http.server.SimpleHTTPRequestHandler):
    def log_message(self, *_):
        pass


class Tab:
    """Talks to Chromium by its DevTools protocol."""

    def __init__(self, browser, address):
        self.browser, self.address, self.calls, self.session = browser, address, 0, {}
        target = self.call("Target.createTarget", url="about:blank")
        self.session = self.call("Target.attachToTarget", flatten=True, **target)

    def call(self, method, **params):
        self.calls += 1
        message = dict(id=self.calls, method=method, params=params, **self.session)
        self.browser.stdin.write(json.dumps(message).encode() + b"\0")
        self.browser.stdin.flush()
        while True:
            text = bytearray()
            while (byte := self.browser.stdout.read(1)) != b"\0":
                assert byte, "Chromium has gone"
                text += byte
            reply = json.loads(text)
            if reply.get("id") == self.calls:
                assert "error" not in reply, reply
                return reply["result"]

    def run(self, code):
        reply = self.call("Runtime.evaluate", expression=code, returnByValue=True)
        assert "exceptionDetails" not in reply, reply
        return reply["result"].get("value")

    def click(self, label):
        self.run(f"""[...document.querySelectorAll('button')]
            .find(button => (button.ariaLabel ?? button.textContent) == '{label}').click()""")

    def open_link(self, design):
        fragment = base64.urlsafe_b64encode(json.dumps(design).encode()).decode().rstrip("=")
        self.run(f"location.hash = '{fragment}'")

    def wait(self):
        """Returns the seconds until the pattern is that of the design."""
        start = time.monotonic()
        time.sleep(0.05)
        while self.run(BUSY):
            assert time.monotonic() - start < 120, "the pattern never came"
            time.sleep(0.02)
        return time.monotonic() - start

    def start_on(self, design):
        self.call("Page.navigate", url=self.address)
        self.wait()
        self.run(f"localStorage.clear(); localStorage.design = `{json.dumps(design)}`")
        self.call("Page.reload")
        time.sleep(0.2)
        self.wait()


@contextlib.contextmanager
def opened():
    files = functools.partial(Files, directory=os.environ["SITE"])
    server = http.server.ThreadingHTTPServer(("127.0.0.1", 0), files)
    threading.Thread(target=server.serve_forever, daemon=True).start()
    chromium = os.environ.get("CHROME_PATH") or shutil.which("chromium")
    with tempfile.TemporaryDirectory(ignore_cleanup_errors=True) as profile:
        # Chromium listens on descriptor 3 and answers on 4. It won't run as root with a sandbox.
        browser = subprocess.Popen(
            ["sh", "-c", 'exec "$@" 3<&0 4>&1 >/dev/null 2>&1', "sh", chromium, "--headless"]
            + ["--disable-gpu", "--remote-debugging-pipe", "--window-size=1400,1000"]
            + [f"--user-data-dir={profile}"]
            + (["--no-sandbox"] if os.geteuid() == 0 else []),
            stdin=subprocess.PIPE,
            stdout=subprocess.PIPE,
        )
        try:
            yield Tab(browser, f"http://127.0.0.1:{server.server_port}/")
        finally:
            browser.terminate()
            browser.wait()


def pick_sunrise(tab):
    tab.click("Examples")
    tab.click("Sunrise")


def main():
    with opened() as tab:
        tab.start_on(dict(limits=SLOW["limits"]))
        pick_sunrise(tab)
        alone = tab.wait()
        tab.start_on(dict(limits=SLOW["limits"]))
        tab.open_link(SLOW)
        time.sleep(1)
        assert tab.run(BUSY), "the slow design isn't slow"
        pick_sunrise(tab)
        took = tab.wait()
        print(f"Sunrise took {took:.2f} s, and {alone:.2f} s by itself")
        assert took <= alone + 1


if __name__ == "__main__":
    main()
