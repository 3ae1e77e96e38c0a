"""Plays the built site in a real Chromium, for what a page test can't do to a browser."""
import contextlib, functools, http.server, json, os, select, shutil, signal, subprocess, sys
import tempfile, threading, time


class Files(http.server.SimpleHTTPRequestHandler):
    def log_message(self, *_):
        pass


class Browser:
    """One tab. The profile, and so what the page has saved, outlasts `kill` and `start`."""

    def __init__(self, program, origin, profile):
        self.program, self.origin, self.profile = program, origin, profile

    def start(self):
        (their_in, self.writer), (self.reader, their_out) = os.pipe(), os.pipe()
        # Chromium takes commands on file 3, and answers on file 4.
        self.process = subprocess.Popen(
            ["sh", "-c", 'exec "$@" 3<&0 4>&1 </dev/null >/dev/null', "sh", self.program,
             "--headless", "--no-sandbox", "--remote-debugging-pipe", "--window-size=1280,900",
             f"--user-data-dir={self.profile}", "about:blank"],
            stdin=their_in, stdout=their_out, stderr=subprocess.DEVNULL, start_new_session=True)
        os.close(their_in)
        os.close(their_out)
        self.unread, self.last_id, self.session = b"", 0, None
        target = self.send("Target.createTarget", url="about:blank")["targetId"]
        self.session = self.send("Target.attachToTarget", targetId=target, flatten=True)["sessionId"]

    def kill(self):
        os.killpg(self.process.pid, signal.SIGKILL)
        self.process.wait()
        os.close(self.reader)
        os.close(self.writer)

    def send(self, method, **params):
        self.last_id += 1
        command = {"id": self.last_id, "method": method, "params": params}
        if self.session and not method.startswith("Browser."):
            command["sessionId"] = self.session
        with open(self.writer, "wb", closefd=False) as pipe:
            pipe.write(json.dumps(command).encode() + b"\0")
        while True:
            while b"\0" not in self.unread:
                assert select.select([self.reader], [], [], 120)[0], f"{method} got no answer"
                more = os.read(self.reader, 1 << 20)
                assert more, "Chromium has gone"
                self.unread += more
            message, self.unread = self.unread.split(b"\0", 1)
            answer = json.loads(message)
            if answer.get("id") == self.last_id:
                assert "error" not in answer, answer
                return answer["result"]

    def run(self, script):
        answer = self.send("Runtime.evaluate", expression=script, awaitPromise=True, returnByValue=True)
        assert "exceptionDetails" not in answer, answer
        return answer["result"].get("value")

    def visit(self, address):
        self.send("Page.navigate", url=self.origin + address)
        wait_until(lambda: self.texts("h1"), "the page didn't open")

    @contextlib.contextmanager
    def reading_files_in(self, seconds):
        """A page that's opened inside this takes so long over each file that it reads."""
        self.send("Page.enable")
        script = self.send("Page.addScriptToEvaluateOnNewDocument", source=f"""
            for (const name of ["text", "arrayBuffer", "bytes"]) {{
                const read = Blob.prototype[name]
                Blob.prototype[name] = async function () {{
                    await new Promise(ok => setTimeout(ok, {seconds} * 1000))
                    return read.call(this)
                }}
            }}""")
        yield
        self.send("Page.removeScriptToEvaluateOnNewDocument", **script)

    def texts(self, selector):
        found = self.run(f"[...document.querySelectorAll({json.dumps(selector)})].map(e => e.innerText)")
        return [" ".join(text.split()) for text in found]

    def settle(self):
        self.run("new Promise(done => requestAnimationFrame(() => requestAnimationFrame(done)))")

    def click(self, label):
        wait_until(lambda: self.run(f"""(button => (button?.click(), !!button))(
            [...document.querySelectorAll("button")]
                .find(e => (e.ariaLabel ?? e.innerText.trim()) == {json.dumps(label)}))"""),
            f"there's no {label} button")
        self.settle()

    def box(self, selector):
        return self.run(f"document.querySelector({json.dumps(selector)}).getBoundingClientRect().toJSON()")

    def sweep(self, path):
        """The path is in cells. Its events come at once, so that the jet has no time to heap sand."""
        self.run(f"""{{
            const water = document.querySelector("#water"), box = water.getBoundingClientRect()
            const path = {json.dumps(path)}, cell = box.width / 160
            const fire = (type, [x, y]) => water.dispatchEvent(new PointerEvent(type, {{
                bubbles: true, pointerId: 1, isPrimary: true,
                clientX: box.x + (x + 0.5) * cell, clientY: box.y + (y + 0.5) * cell }}))
            fire("pointerdown", path[0])
            for (const point of path) fire("pointermove", point)
            fire("pointerup", path.at(-1))
        }}""")
        self.settle()

    def has_stored(self, text):
        """Whether it's whole under some key, among the site's texts or in any of its databases."""
        return self.run(f"""(async text => {{
            const done = request => new Promise(ok => request.onsuccess = () => ok(request.result))
            const values = Object.values(localStorage)
            for (const {{ name }} of await indexedDB.databases()) {{
                const base = await done(indexedDB.open(name))
                for (const store of base.objectStoreNames) {{
                    values.push(...await done(base.transaction(store).objectStore(store).getAll()))
                }}
                base.close()
            }}
            const read = value => value.body ? new Blob([value.body]).text() : value
            return (await Promise.all(values.map(read))).includes(text)
        }})({json.dumps(text)})""")

    def picture(self, selector):
        """What the screen shows there, as a PNG in base64."""
        box = self.box(selector)
        clip = {side: round(box[side]) for side in ["x", "y", "width", "height"]}
        return self.send("Page.captureScreenshot", clip={**clip, "scale": 1})["data"]


def wait_until(condition, complaint, seconds=30):
    deadline = time.monotonic() + seconds
    while not condition():
        assert time.monotonic() < deadline, complaint
        time.sleep(0.05)


@contextlib.contextmanager
def open_browser():
    """Serves the site, and starts a browser that has nothing saved."""
    program = os.environ.get("CHROME") or os.environ.get("CHROME_PATH") or shutil.which("chromium")
    if not program:
        with open(os.environ["SKIP_FILE"], "w") as reason:
            reason.write("Chromium wasn't found")
        sys.exit(0)

    files = functools.partial(Files, directory=os.environ["SITE"])
    with http.server.ThreadingHTTPServer(("127.0.0.1", 0), files) as server, \
            tempfile.TemporaryDirectory(ignore_cleanup_errors=True) as profile:
        threading.Thread(target=server.serve_forever, daemon=True).start()
        browser = Browser(program, f"http://127.0.0.1:{server.server_port}", profile)
        browser.start()
        try:
            yield browser
        finally:
            browser.kill()
            server.shutdown()


# With the broad nozzle this is a Crescent of 4,000 cells, and with the medium one a Ring of 2,228.
crescent = [(137, 26), (70, 10), (15, 29), (20, 81), (65, 110), (145, 109)]
ring = [(80, 15), (102, 22), (118, 38), (125, 60), (118, 82), (102, 98), (80, 105), (58, 98),
        (42, 82), (35, 60), (42, 38), (58, 22), (80, 15)]
