#!/usr/bin/env python3
"""Times Surprise me in Chromium, on the built site, with the longest sentences that a poem holds.

A page test's clock stands still while the page works, so it can't do this. The time here is the
page's own processor time, which a busy machine doesn't add to, and then the blocks' sliding.
"""
import functools, http.server, json, os, shutil, subprocess, sys, tempfile, threading

MOST_SECONDS = 3

# Each case has a date, or none for pi, and a text whose first gap is picked.
CASES = [
    (None, "_ " * 313 + "sky"),
    (None, "_ " * 99 + "morning"),
    ("1990-04-12", "_ " * 310 + "here"),
    # These digits have the most words to choose from.
    ("4444-04-04", "_ " * 313 + "rain"),
    ("5555-05-05", "_ " * 313 + "dream"),
    # The placed words leave few ways through the gaps.
    ("4444-04-04", "_ _ _ into _ _ " * 52 + "with them"),
    # The sentence goes on after its last word.
    ("4444-04-04", "_ " * 300 + "with"),
    # The sentence is short, but the cursor then goes to a long one, with and without an ending.
    ("4444-04-04", "_ _ fade. " + "_ " * 310 + "rain"),
    ("5555-05-05", "_ _ fades. " + "_ " * 310 + "under"),
]

HELPERS = """
    var drawn = () => new Promise(done => requestAnimationFrame(() => setTimeout(done)));
    var all = selector => [...document.querySelectorAll(selector)];
    var click = async label => {
      all("button").find(button => button.textContent.trim() == label).click();
      await drawn();
    };
    var fill = async (selector, text) => {
      all(selector)[0].value = text;
      all(selector)[0].dispatchEvent(new Event("input", { bubbles: true }));
      await drawn();
    };
    (async () => { while (!all(".choice").length) await drawn() })()
"""


class QuietHandler(http.server.SimpleHTTPRequestHandler):
    def log_message(self, *_):
        pass


class Chromium:
    def __init__(self, program, profile):
        # Chromium takes commands on descriptor 3, and answers on 4.
        self.process = subprocess.Popen(
            ["sh", "-c", 'exec "$@" 3<&0 4>&1 >/dev/null 2>&1', "sh", program, "--headless",
             "--no-sandbox", "--remote-debugging-pipe", f"--user-data-dir={profile}"],
            stdin=subprocess.PIPE, stdout=subprocess.PIPE)
        self.session, self.unread = {}, b""

    def receive(self):
        while b"\0" not in self.unread:
            self.unread += self.process.stdout.read1() or sys.exit("Chromium stopped answering.")
        message, self.unread = self.unread.split(b"\0", 1)
        return json.loads(message)

    def call(self, method, until=None, **params):
        command = {"id": 1, "method": method, "params": params, **self.session}
        self.process.stdin.write(json.dumps(command).encode() + b"\0")
        self.process.stdin.flush()
        while "id" not in (answer := self.receive()):
            pass
        while until and self.receive().get("method") != until:
            pass
        return answer["result"]

    def run(self, script):
        answer = self.call("Runtime.evaluate", expression=script, awaitPromise=True)
        assert "exceptionDetails" not in answer, answer
        return answer["result"].get("value")

    def open(self, address):
        target = self.call("Target.createTarget", url="about:blank")
        self.session = self.call("Target.attachToTarget", flatten=True, **target)
        self.call("Page.enable")
        self.call("Page.navigate", url=address, until="Page.loadEventFired")
        self.call("Performance.enable", timeDomain="threadTicks")
        self.run(HELPERS)

    def seconds_worked(self):
        metrics = self.call("Performance.getMetrics")["metrics"]
        return next(metric["value"] for metric in metrics if metric["name"] == "TaskDuration")


def time_surprise(page, date, text):
    page.run(f'click("{"Birthdays" if date else "New poem"}")')
    if date:
        page.run(f'fill("[type=date]", "{date}").then(() => click("Start the poem"))')
    page.run(f'click("Edit as text").then(() => fill("textarea", "{text}"))')
    page.run('click("Use this text").then(() => all(".socket")[0].click()).then(drawn)')
    before = page.seconds_worked()
    page.run('click("Surprise me")')
    working = page.seconds_worked() - before
    sliding = page.run("""Math.max(0, ...all(".board .block").flatMap(it => it.getAnimations())
        .map(it => it.effect.getComputedTiming().endTime)) / 1000""")
    sentence = page.run('all(".verse")[0].textContent').split(".")[0]
    assert sentence and "_" not in sentence, f"The sentence wasn't finished: {sentence}"
    return working, sliding


def main():
    program = os.environ.get("CHROME_PATH") or os.environ.get("CHROME") or shutil.which("chromium")
    handler = functools.partial(QuietHandler, directory=os.environ["SITE"])
    server = http.server.ThreadingHTTPServer(("127.0.0.1", 0), handler)
    threading.Thread(target=server.serve_forever, daemon=True).start()
    with tempfile.TemporaryDirectory(ignore_cleanup_errors=True) as profile:
        page = Chromium(program or sys.exit("Chromium wasn't found."), profile)
        watchdog = threading.Timer(240, page.process.terminate)
        watchdog.start()
        try:
            page.open(f"http://127.0.0.1:{server.server_port}/")
            for date, text in CASES:
                working, sliding = time_surprise(page, date, text)
                case = f"{date or 'pi'}, {len(text.split())} places ending in {text.split()[-1]}"
                print(f"{case}: {working:.2f} s of work and {sliding:.2f} s of sliding", flush=True)
                assert working + sliding <= MOST_SECONDS, "Surprise me took too long."
        finally:
            watchdog.cancel()
            page.process.terminate()
            page.process.wait()


main()
