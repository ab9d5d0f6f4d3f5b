"""What the scripts share: the built site on the loopback address, and a Chromium to visit it."""
import contextlib, http.server, json, os, shutil, subprocess, sys, tempfile, threading, time
from concurrent.futures import ThreadPoolExecutor


class Files(http.server.SimpleHTTPRequestHandler):
    def __init__(self, *request):
        super().__init__(*request, directory=os.environ["SITE"])

    def do_GET(self):
        time.sleep(self.server.delay if self.path == "/" else 0)
        with contextlib.suppress(ConnectionError):
            super().do_GET()

    def log_message(self, *_):
        pass


class Browser:
    """Chromium takes commands on descriptor 3 and answers on 4, as JSON that ends with a zero byte."""

    def __enter__(self):
        chromium = os.environ.get("CHROME_PATH") or shutil.which("chromium")
        if not chromium:
            with open(os.environ["SKIP_FILE"], "w") as reason:
                reason.write("there's no Chromium")
            sys.exit()

        self.server = http.server.ThreadingHTTPServer(("127.0.0.1", 0), Files)
        self.server.delay = 0
        threading.Thread(target=self.server.serve_forever, daemon=True).start()
        self.profile = tempfile.mkdtemp()
        flags = ["--headless", "--no-sandbox", "--remote-debugging-pipe", f"--user-data-dir={self.profile}"]
        self.process = subprocess.Popen(
            ["sh", "-c", 'exec "$@" 3<&0 4>&1 >/dev/null 2>&1', "sh", chromium, *flags],
            stdin=subprocess.PIPE, stdout=subprocess.PIPE,
        )
        return self

    def __exit__(self, *_):
        self.process.terminate()
        self.process.wait()
        shutil.rmtree(self.profile, ignore_errors=True)

    def call(self, method, session={}, **params):
        command = {"id": 1, "method": method, "params": params, **session}
        self.process.stdin.write(json.dumps(command).encode() + b"\0")
        self.process.stdin.flush()
        while True:
            message = bytearray()
            while (byte := self.process.stdout.read(1)) not in (b"\0", b""):
                message += byte
            reply = json.loads(message)
            if "id" in reply:
                return reply.get("result", {})

    @contextlib.contextmanager
    def tab(self):
        target = self.call("Target.createTarget", url="about:blank", newWindow=True)["targetId"]
        yield Tab(self, self.call("Target.attachToTarget", targetId=target, flatten=True))
        self.call("Target.closeTarget", targetId=target)


def control(label):
    """A script that finds the button or the field that has this label."""
    return (
        "[...document.querySelectorAll('button:enabled, input')]"
        f".find(it => (it.ariaLabel ?? it.textContent) == {json.dumps(label)})"
    )


class Tab:
    def __init__(self, browser, session):
        self.browser, self.session = browser, session

    def call(self, method, **params):
        return self.browser.call(method, self.session, **params)

    def run(self, script):
        reply = self.call(
            "Runtime.evaluate", expression=script, userGesture=True, returnByValue=True, awaitPromise=True
        )
        return reply.get("result", {}).get("value")

    def wait_for(self, condition):
        deadline = time.monotonic() + 30
        while not self.run(f"!!({condition})"):
            assert time.monotonic() < deadline, f"this never came true: {condition}"
            time.sleep(0.05)

    def wait_for_text(self, text):
        self.wait_for(f"document.body.innerText.includes({json.dumps(text)})")

    def visit(self, path="/", host="127.0.0.1"):
        address = f"http://{host}:{self.browser.server.server_port}{path}"
        self.call("Page.navigate", url=address)
        self.wait_for(f"location.href == '{address}' && document.readyState == 'complete'")

    def press(self, *labels):
        for label in labels:
            self.wait_for(control(label))
            self.run(f"{control(label)}.click()")

    def texts(self, selector):
        return self.run(f"[...document.querySelectorAll({json.dumps(selector)})].map(it => it.textContent)")

    def start_duel(self, opponent, desk="Maths", opening="Usual places"):
        self.press("New duel", opponent, desk, opening, "Start")

    def slide(self, label, amount):
        self.wait_for(control(label))
        self.run(
            f"{{ const it = {control(label)}; it.value = {amount};"
            " it.dispatchEvent(new Event('input', { bubbles: true })) }"
        )

    def flick(self, name, strength):
        """Plays a flick with the sliders, and leaves it sliding."""
        self.press(name)
        self.slide("Strength", strength)
        self.press("Flick")


def has_passed(case, *arguments):
    try:
        with Browser() as browser, browser.tab() as tab:
            case(tab, *arguments)
        return True
    except AssertionError as error:
        print(case.__name__, *[getattr(it, "__name__", it) for it in arguments], "failed:", error)
        return False


def run_cases(*cases):
    """Runs each (function, arguments…) in a browser of its own, and reports all that fail."""
    with ThreadPoolExecutor(4) as pool:
        outcomes = list(pool.map(lambda case: has_passed(*case), cases))
    sys.exit(not all(outcomes))
