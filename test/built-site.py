#!/usr/bin/env python3
# Drives the built site in Chromium, for what the page tests can't see: real workers, one that can't
# be loaded, real time and the back/forward cache.
import functools, http.server, json, os, shutil, subprocess, sys, tempfile, threading, time

LINK_A = "?pasture=1&herd=g7.g11.r2.r5.r1&bells=2.4"
GAME_A = LINK_A + "&moves=g1"
# The first uses up all the search's tries, and the second all its moves.
TOO_HARD = "?pasture=12&herd=l12.g1.r16.r15.l9.l4.r6.g20.l2.g10.g3.r7&bells=8.9.12"
JAMMED = "?pasture=12&herd=l29.r17.r28.l9.l19.g15.r21.g26.g27.l11.g20.r16&bells=7.12.5"
OWN_1 = "?pasture=1&herd=r5.r2.r7.g6.g8&bells=5.1"
# In this jam a bell can go to and fro for ever. The link is about as long as this server takes.
LONG_GAME = (
    "?pasture=12&herd=l9.g1.r16.r15.l12.l4.r6.g20.l2.g10.g3.r7&bells=8.9.12&moves=l4.l10.g6.l5"
    + ".m8.m9" * 10_000
)
MOST_SECONDS = 5


class Site(http.server.SimpleHTTPRequestHandler):
    # The file of the page that can't be loaded, if any.
    missing = None

    def do_GET(self):
        if Site.missing and Site.missing in self.path:
            self.send_error(503)
        else:
            super().do_GET()

    def log_message(self, *_):
        pass


class Tab:
    def __init__(self, chromium, profile):
        (its_input, self.output), (self.input, its_output) = os.pipe(), os.pipe()
        flags = f"--headless --no-sandbox --user-data-dir={profile} --remote-debugging-pipe"
        pipes = f"3<&{its_input} 4>&{its_output}"
        self.browser = subprocess.Popen(
            ["bash", "-c", f"exec {chromium} {flags} about:blank {pipes}"],
            pass_fds=(its_input, its_output),
            stderr=subprocess.DEVNULL,
        )
        os.close(its_input)
        os.close(its_output)
        self.unread, self.calls, self.session = b"", 0, {}
        target = self.call("Target.createTarget", url="about:blank")["targetId"]
        self.session = self.call("Target.attachToTarget", targetId=target, flatten=True)

    def call(self, method, **params):
        self.calls += 1
        request = {"id": self.calls, "method": method, "params": params, **self.session}
        os.write(self.output, json.dumps(request).encode() + b"\0")
        while True:
            while b"\0" not in self.unread:
                self.unread += os.read(self.input, 1 << 16) or sys.exit("Chromium has gone")
            message, self.unread = self.unread.split(b"\0", 1)
            reply = json.loads(message)
            if reply.get("id") == self.calls:
                return reply.get("result", {})

    def run(self, script):
        reply = self.call("Runtime.evaluate", expression=script, awaitPromise=True)
        return reply.get("result", {}).get("value")

    # Gives what the page shows at its next turn.
    def click(self, selector):
        return self.run(f"""
            document.querySelector('{selector}').click();
            new Promise(done => setTimeout(() => done(document.body.textContent)))
        """)

    def expect(self, words, seconds=30):
        began = time.monotonic()
        while words not in (shown := self.run("document.body.textContent") or ""):
            assert time.monotonic() - began < seconds, f"no {words!r} in {seconds} s: {shown}"
            time.sleep(0.02)

    # Returns once the old page has gone.
    def load(self, method, **params):
        self.run("document.body.textContent = ''")
        self.call(method, **params)
        self.expect("Transfers")

    def query(self):
        return self.run("location.search")

    def close(self):
        self.browser.terminate()
        self.browser.wait()


def open_pasture(tab, number):
    tab.click(".heading button")
    tab.expect("Your herds")
    tab.click(f"#pasture-{number}")
    tab.expect(f"Pasture {number} of 12")


def open_without_solver(tab, site, missing=".wasm"):
    Site.missing = missing
    tab.call("Network.clearBrowserCache")
    tab.load("Page.navigate", url=site + GAME_A)
    tab.expect("try again when you're online")
    assert tab.query() == GAME_A, "the link has left the address"


def give_middle_to_2(tab):
    tab.click(".roster button:has(.bell-middle)")
    assert "again to set off" in tab.click(".roster li:nth-child(2) button")
    tab.click(".roster li:nth-child(2) button")


def check_hardest_links_are_quick(tab, site):
    tab.call("Page.navigate", url=site)
    tab.expect("The Fork")
    for link, words in [(JAMMED, "No way was found"), (TOO_HARD, "Best known7")]:
        tab.call("Page.navigate", url=site + link)
        tab.expect(words, MOST_SECONDS)


def check_hardest_deals_are_quick(tab, site):
    tab.load("Page.navigate", url=site)
    open_pasture(tab, 12)

    # The page couldn't be seen to say that it's dealing if the search held it up.
    for _ in range(5):
        assert "Dealing a fresh herd" in tab.click(".sharing button")
        tab.expect("Pick a cow who wears a bell", MOST_SECONDS)
        tab.expect("Not the pasture's own herd", 0)
        tab.expect("Fewest possible", 0)


def check_long_game_is_quick(tab, site):
    tab.load("Page.navigate", url=site)
    tab.call("Page.navigate", url=site + LONG_GAME)
    tab.expect("20,004 transfers came with the link", MOST_SECONDS)
    tab.click(".tools button")
    tab.expect("Transfers20003", MOST_SECONDS)


# A reload stays on a page that Back has brought back from a link.
def check_reload_after_back(tab, site):
    tab.load("Page.navigate", url=site)
    open_pasture(tab, 2)
    tab.call("Page.navigate", url=site + LINK_A)
    tab.expect("The ForkNot the pasture's own herd")
    tab.run("history.back()")
    time.sleep(2)
    heading = tab.run("document.querySelector('hgroup').textContent")
    tab.call("Page.reload")
    time.sleep(2)
    tab.expect(heading)


# The cows don't glide to where a game's link puts them, even if their herd was the one on show.
def check_sent_game_does_not_glide(tab, site):
    tab.call("Page.navigate", url=site + OWN_1)
    tab.expect("The ForkPastures")
    tab.call("Page.enable")
    watch = "addEventListener('transitionrun', it => glided ||= !!it.target.closest('.scene'))"
    tab.call("Page.addScriptToEvaluateOnNewDocument", source=f"var glided = false; {watch}")
    tab.call("Page.navigate", url=site + OWN_1 + "&moves=m2.m3")
    tab.expect("2 transfers came with the link")
    time.sleep(1)
    assert tab.run("glided") is False

    # They do after an Undo, so the watch would have seen it.
    tab.click(".tools button")
    time.sleep(1)
    assert tab.run("glided") is True


def check_reload_tries_waiting_link(tab, site):
    open_without_solver(tab, site)
    give_middle_to_2(tab)
    assert tab.query() == ""
    Site.missing = None
    tab.load("Page.reload")
    tab.expect("The ForkPastures")
    tab.expect("Transfers1Fewest possible3")

    open_without_solver(tab, site)
    Site.missing = None
    tab.load("Page.reload")
    tab.expect("1 transfer came with the link")
    tab.expect("Transfers1Fewest possible4")
    assert tab.query() == ""


# Whatever the player does next, the link is in the address until they've moved on from it.
def check_what_drops_waiting_link(tab, site):
    def button(label):
        labeled = f"it => it.textContent == '{label}'"
        tab.run(f"[...document.querySelectorAll('button')].find({labeled}).click()")
        time.sleep(0.2)

    # The pasture's own herd needs no solver. This leaves it a game, and two that are set aside.
    for moves in ["m3", "m4", "m2"]:
        tab.load("Page.navigate", url=f"{site}{OWN_1}&moves={moves}")
        tab.expect("came with the link")

    open_without_solver(tab, site, "worker")
    for label in ["Hint", "Copy link", "Forget it", "Back to my game", "Pastures", "Close"]:
        button(label)
        assert tab.query() == GAME_A, f"{label} took the link out"

    tab.load("Page.reload")
    tab.expect("try again when you're online")
    assert tab.query() == GAME_A

    for label in ["Restart", "Undo", "Fresh herd"]:
        open_without_solver(tab, site)
        button(label)
        assert tab.query() == "", f"{label} left the link in"

    open_without_solver(tab, site)
    open_pasture(tab, 2)
    assert tab.query() == ""

    # Trying these again wouldn't help.
    for missing, link in [(".wasm", GAME_A + "x"), (None, GAME_A + ".g1"), (None, JAMMED)]:
        Site.missing = missing
        tab.load("Page.navigate", url=site + link)
        tab.expect("That link can't be opened")
        assert tab.query() == "", link


chromium = os.environ.get("CHROME_PATH") or shutil.which("chromium")
if not chromium:
    open(os.environ["SKIP_FILE"], "w").write("Chromium wasn't found.")
    sys.exit(0)

serve_site = functools.partial(Site, directory=os.environ["SITE"])
server = http.server.ThreadingHTTPServer(("127.0.0.1", 0), serve_site)
threading.Thread(target=server.serve_forever, daemon=True).start()

# Each starts in a browser of its own, with nothing saved.
for check in [
    check_hardest_links_are_quick,
    check_hardest_deals_are_quick,
    check_long_game_is_quick,
    check_reload_after_back,
    check_sent_game_does_not_glide,
    check_reload_tries_waiting_link,
    check_what_drops_waiting_link,
]:
    with tempfile.TemporaryDirectory(ignore_cleanup_errors=True) as profile:
        tab = Tab(chromium, profile)
        try:
            check(tab, f"http://127.0.0.1:{server.server_port}/")
        finally:
            tab.close()
