#!/usr/bin/env python3
"""Back can wake a frozen copy of the page, which mustn't take back the flicks played since.

Page tests have no back/forward cache, so this drives Chromium itself.
"""
import functools, http.server, json, os, shutil, subprocess, sys, tempfile, threading, time

chromium = os.environ.get("CHROME_PATH") or shutil.which("chromium")
if not chromium:
    with open(os.environ["SKIP_FILE"], "w") as reason:
        reason.write("there's no Chromium")
    sys.exit()

files = functools.partial(http.server.SimpleHTTPRequestHandler, directory=os.environ["SITE"])
server = http.server.ThreadingHTTPServer(("127.0.0.1", 0), files)
threading.Thread(target=server.serve_forever, daemon=True).start()

# Chromium takes commands on descriptor 3 and answers on 4, as JSON that ends with a zero byte.
profile = tempfile.mkdtemp()
flags = ["--headless", "--no-sandbox", "--remote-debugging-pipe", f"--user-data-dir={profile}"]
browser = subprocess.Popen(
    ["sh", "-c", 'exec "$@" 3<&0 4>&1 >/dev/null 2>&1', "sh", chromium, *flags],
    stdin=subprocess.PIPE, stdout=subprocess.PIPE, bufsize=0,
)
session = {}


def call(method, **params):
    command = {"id": 1, "method": method, "params": params, **session}
    browser.stdin.write(json.dumps(command).encode() + b"\0")
    while True:
        message = bytearray()
        while (byte := browser.stdout.read(1)) not in (b"\0", b""):
            message += byte
        reply = json.loads(message)
        if "id" in reply:
            return reply.get("result", {})


def run(script):
    return call("Runtime.evaluate", expression=script, userGesture=True).get("result", {}).get("value")


def wait_for(condition):
    deadline = time.monotonic() + 30
    while not run(condition):
        assert time.monotonic() < deadline, f"this never came true: {condition}"
        time.sleep(0.1)


def visit(path):
    call("Page.navigate", url=f"http://127.0.0.1:{server.server_port}{path}")
    wait_for(f"location.pathname == '{path}' && document.readyState == 'complete'")


def press(label):
    button = f"document.querySelector('[aria-label=\"{label}\"]')"
    wait_for(f"!!{button}")
    run(f"{button}.click()")


def expect_flicks_left(count):
    wait_for(f"document.querySelector('.bell p')?.textContent == '{count} flicks until the bell'")


try:
    tab = call("Target.createTarget", url="about:blank")["targetId"]
    session = call("Target.attachToTarget", targetId=tab, flatten=True)
    visit("/")
    expect_flicks_left(24)
    visit("/icon.svg")
    visit("/")
    press("Red HB")
    press("Flick")
    expect_flicks_left(22)
    run("window.is_later_visit = true; history.go(-2)")
    wait_for("!window.is_later_visit")
    expect_flicks_left(22)
finally:
    browser.terminate()
    browser.wait()
    shutil.rmtree(profile, ignore_errors=True)
