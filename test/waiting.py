#!/usr/bin/env python3
"""Times the built page in Chromium, and breaks its workers. A page test can't do either, since its
workers always take 10 ms, and any panic fails it."""
import base64, contextlib, functools, http.server, json, os, shutil, subprocess, tempfile
import threading, time

BUSY = "document.querySelector('.stage')?.ariaBusy != 'false'"

BREAKAGE = b"if (!globalThis.document) Math.sqrt = () => { throw new Error('broken') };"


def flower(id):
    place = dict(across=20 + 30 * (id % 3), down=20 + 30 * (id // 3))
    return dict(id=id, kind="flower", size=8, count=24, point=30, heart=25) | place


# Eight flowers of 24 petals, whose pattern takes many seconds.
SLOW = dict(
    frame=dict(outline="panel", width=900, tallness=100, border=0),
    motifs=[flower(id) for id in range(8)],
    limits=dict(skill="expert"),
)

# Its pattern takes longer than any pause in a drag.
MIDDLING = SLOW | dict(motifs=SLOW["motifs"][:3])

# Its sun hides seven of those flowers, until its Reach is turned down.
VEILED = SLOW | dict(motifs=SLOW["motifs"][:7] + [dict(id=7, kind="sunburst", size=4, count=12)])


def turning(dial, setting):
    """The JavaScript that turns a dial as a key would."""
    return f"""{{
        const slider = document.querySelector('input[aria-label={dial}]')
        slider.value = {setting}
        slider.dispatchEvent(new Event('input', {{ bubbles: true }})) }}"""


class Files(http.server.SimpleHTTPRequestHandler):
    # A worker that starts while this is set can make no pattern.
    breaks_workers = False

    def do_GET(self):
        if not self.path.endswith(".js"):
            return super().do_GET()
        with open(self.translate_path(self.path), "rb") as file:
            script = file.read()
        self.send_response(200)
        self.send_header("Content-Type", "text/javascript")
        self.send_header("Cache-Control", "no-store")
        self.end_headers()
        self.wfile.write((BREAKAGE if Files.breaks_workers else b"") + script)

    def log_message(self, *_):
        pass


class Tab:
    """Talks to Chromium by its DevTools protocol."""

    def __init__(self, browser, address):
        self.browser, self.calls, self.session = browser, 0, {}
        target = self.call("Target.createTarget", url="about:blank")
        self.session = self.call("Target.attachToTarget", flatten=True, **target)
        self.call("Page.navigate", url=address)
        self.wait()

    def call(self, method, **params):
        self.calls += 1
        message = dict(id=self.calls, method=method, params=params, **self.session)
        self.browser.stdin.write(json.dumps(message).encode() + b"\0")
        self.browser.stdin.flush()
        while True:
            text = bytearray()
            while (byte := self.browser.stdout.read(1)) != b"\0":
                assert byte, "Chromium has gone"
                text += byte
            reply = json.loads(text)
            if reply.get("id") == self.calls:
                assert "error" not in reply, reply
                return reply["result"]

    def run(self, code):
        reply = self.call("Runtime.evaluate", expression=code, returnByValue=True)
        assert "exceptionDetails" not in reply, reply
        return reply["result"].get("value")

    def click(self, label):
        self.run(f"""[...document.querySelectorAll('button')]
            .find(button => (button.ariaLabel ?? button.textContent) == '{label}').click()""")

    def open_link(self, design):
        fragment = base64.urlsafe_b64encode(json.dumps(design).encode()).decode().rstrip("=")
        self.run(f"location.hash = '{fragment}'")

    def grab(self, dial):
        self.x, self.y = self.run(f"""{{
            const dial = document.querySelector('.knob:has([aria-label={dial}]) svg')
            dial.scrollIntoView()
            const box = dial.getBoundingClientRect();
            [box.x + box.width / 2, box.y + box.height / 2] }}""")
        self.mouse("mousePressed")

    def mouse(self, type, by=0):
        self.x += by
        self.call(
            "Input.dispatchMouseEvent", type=type, x=self.x, y=self.y, button="left", clickCount=1
        )

    def set_dial(self, dial, setting):
        self.run(turning(dial, setting))

    def texts(self, selector):
        return self.run(f"[...document.querySelectorAll('{selector}')].map(one => one.textContent)")

    def wait(self, seconds=120):
        """Returns the seconds until the page has stopped waiting for a pattern."""
        start = time.monotonic()
        time.sleep(0.05)
        while self.run(BUSY):
            assert time.monotonic() - start < seconds, "the pattern never came"
            time.sleep(0.02)
        return time.monotonic() - start

    def start_on(self, design):
        self.run(f"localStorage.clear(); localStorage.design = `{json.dumps(design)}`")
        self.reload()
        self.wait()

    def reload(self):
        self.run("window.isOld = true; location.reload()")
        while self.run("window.isOld || !document.querySelector('.stage')"):
            time.sleep(0.02)


@contextlib.contextmanager
def opened():
    files = functools.partial(Files, directory=os.environ["SITE"])
    server = http.server.ThreadingHTTPServer(("127.0.0.1", 0), files)
    threading.Thread(target=server.serve_forever, daemon=True).start()
    chromium = os.environ.get("CHROME_PATH") or shutil.which("chromium")
    with tempfile.TemporaryDirectory(ignore_cleanup_errors=True) as profile:
        # Chromium listens on descriptor 3 and answers on 4. It won't run as root with a sandbox.
        browser = subprocess.Popen(
            ["sh", "-c", 'exec "$@" 3<&0 4>&1 >/dev/null 2>&1', "sh", chromium, "--headless"]
            + ["--disable-gpu", "--remote-debugging-pipe", "--window-size=1400,1000"]
            + [f"--user-data-dir={profile}"]
            + (["--no-sandbox"] if os.geteuid() == 0 else []),
            stdin=subprocess.PIPE,
            stdout=subprocess.PIPE,
        )
        try:
            yield Tab(browser, f"http://127.0.0.1:{server.server_port}/")
        finally:
            browser.terminate()
            browser.wait()


def pick_sunrise(tab):
    tab.click("Examples")
    tab.click("Sunrise")


def expect_to_be_stuck(tab):
    time.sleep(1)
    assert tab.run(BUSY), "the slow design isn't slow"


def came_in_time(tab, name, then=lambda: None):
    """The design that's showing comes within a second of the time that it takes by itself."""
    took = tab.wait()
    then()
    tab.reload()
    alone = tab.wait()
    print(f"{name}: {took:.2f} s, and {alone:.2f} s by itself")
    return took <= alone + 1


def changes_dont_wait(tab):
    changes = {
        "an Example": lambda: pick_sunrise(tab),
        "Undo": lambda: [tab.click("Undo") for _ in range(2)],
        "a key on a dial": lambda: tab.set_dial("Reach", 99),
        "another tab": lambda: tab.run("""
            document.body.appendChild(document.createElement('iframe'))
                .contentWindow.localStorage.design = '{}'"""),
    }
    for name, change in changes.items():
        tab.start_on(VEILED)
        tab.set_dial("Reach", 98)
        tab.wait()
        tab.set_dial("Reach", 10)
        expect_to_be_stuck(tab)
        change()
        yield came_in_time(tab, name)


def letting_go_doesnt_wait(tab):
    for name, back in [("a drag", 178), ("a drag that ends where it began", 180)]:
        tab.start_on(VEILED)
        tab.grab("Reach")
        tab.mouse("mouseMoved", by=-4)
        tab.wait()
        tab.mouse("mouseMoved", by=-176)
        expect_to_be_stuck(tab)
        tab.mouse("mouseMoved", by=back)
        tab.mouse("mouseReleased")
        yield came_in_time(tab, name)


def a_drag_doesnt_wait_for_what_came_before(tab):
    tab.start_on(VEILED)
    tab.set_dial("Reach", 10)
    expect_to_be_stuck(tab)
    tab.grab("Reach")
    tab.mouse("mouseMoved", by=178)
    yield came_in_time(tab, "the start of a drag", then=lambda: tab.mouse("mouseReleased"))


def shows_progress(tab, name, step):
    """Two new patterns are drawn, while the design goes on changing."""
    drawn = "[...document.querySelectorAll('.pane')].map(pane => pane.getAttribute('d')).join()"
    seen, start = {tab.run(drawn)}, time.monotonic()
    while len(seen) < 3 and time.monotonic() - start < 60:
        step()
        time.sleep(0.5)
        seen.add(tab.run(drawn))
    print(f"{name}: {len(seen) - 1} patterns in {time.monotonic() - start:.1f} s")
    return len(seen) == 3


def long_drags_show_progress(tab):
    tab.start_on(MIDDLING)
    tab.grab("Turn")
    yield shows_progress(tab, "a slow drag", lambda: tab.mouse("mouseMoved", by=0.5))
    tab.mouse("mouseReleased")

    tab.start_on(MIDDLING)
    tab.run(f"let turn = 0; setInterval(() => {turning('Turn', '++turn % 180')}, 30)")
    yield shows_progress(tab, "a held key", lambda: None)
    tab.reload()


def rivals_dont_hold_up_the_only_core(tab):
    tab.call("Emulation.setHardwareConcurrencyOverride", hardwareConcurrency=1)
    tab.start_on(SLOW)
    tab.click("Why these seams?")
    time.sleep(0.1)
    pick_sunrise(tab)
    yield came_in_time(tab, "after picking a seam, on one core")


def a_failure_doesnt_stick(tab):
    changes = {
        "an Example": (lambda: pick_sunrise(tab), "All 44 pieces pass"),
        "Undo": (lambda: tab.click("Undo"), "All 17 pieces pass"),
        "a dial": (lambda: tab.set_dial("Border", 10), "The one piece passes"),
    }
    for name, (change, verdict) in changes.items():
        tab.start_on(dict(frame=dict(width=600)))
        Files.breaks_workers = True
        tab.reload()
        for width in [600, 610, 600]:
            tab.set_dial("Width", width)
            tab.wait(seconds=20)
            assert "couldn't be made" in "".join(tab.texts(".stage [role=alert]"))
            assert not tab.texts(".verdict, .spinner, .waiting")

        Files.breaks_workers = False
        change()
        tab.wait(seconds=20)
        print(f"after a failure, {name}: {tab.texts('.verdict')}")
        assert tab.texts(".verdict") == [verdict] and not tab.texts(".stage [role=alert]")


def main():
    with opened() as tab:
        a_failure_doesnt_stick(tab)
        tab.start_on(dict(limits=SLOW["limits"]))
        tab.open_link(SLOW)
        expect_to_be_stuck(tab)
        pick_sunrise(tab)
        results = [came_in_time(tab, "Sunrise after a link")]
        results += changes_dont_wait(tab)
        results += letting_go_doesnt_wait(tab)
        results += a_drag_doesnt_wait_for_what_came_before(tab)
        results += long_drags_show_progress(tab)
        results += rivals_dont_hold_up_the_only_core(tab)
        assert all(results), f"{results.count(False)} of {len(results)} took too long"


if __name__ == "__main__":
    main()
