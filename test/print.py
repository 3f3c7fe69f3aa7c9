#!/usr/bin/env python3
"""Prints the sheets of $PROGRAM from Chromium with its usual margins, and measures what it drew."""
import base64, itertools, json, os, pathlib, re, shutil, subprocess, sys, tempfile

PAPERS = {"A4": (210, 297), "US Letter": (215.9, 279.4)}
# The longest heading and options.
LONGEST = ("-t " + ",".join(str(n) for n in range(1, 41) if n % 3)
           + " --up-to 9223372036854775807 -s 40x40 --seed -9223372036854775808")
ORDERS = [
    "--seed 1",
    "-s 6x6 --seed 1",
    "-s 40x40 -l hard --seed 1",
    "-s 8x40 --seed 1",
    "-s 40x8 --seed 1",
    LONGEST,
    # The longest list of facts, the most cramped marks, and a ring around four digits.
    LONGEST + " --from 2 --facts 10x10,10x11,10x12,10x13,11x11,11x12",
    "--facts 1x2,1x3,2x2,2x3 -s 8x8 --seed 3",
    "-t 2,3,32 --up-to 32 --facts 32x32 --seed 4",
    # The fullest panels, and underlines in rings and in the smallest squares.
    "--blank 4 --seed 1",
    LONGEST + " --from 2 --facts 10x10,10x11,10x12,10x13,11x11,11x12 --blank 20",
    "--facts 1x2,1x3,2x2,2x3,3x4 -s 9x9 --blank 4 --seed 3",
    "-s 40x40 -l hard --blank 50 --seed 1",
]

# The boxes of the sheet, its panel, its wall and each piece of text, as [left, top, right, bottom].
# The wall's takes in its stroke, and a text's is the part of the line that digits fill.
# A fact's border and its ring each have two boxes: outside the stroke, and inside it.
MEASURE = """(() => {
  const box = (element, grow = 0, trim = 0) => {
    const b = element.getBBox(), m = element.getScreenCTM()
    const p = new DOMPoint(b.x - grow, b.y - grow + trim * b.height).matrixTransform(m)
    const q = new DOMPoint(b.x + b.width + grow, b.y + b.height + grow - trim * b.height).matrixTransform(m)
    return [Math.min(p.x, q.x), Math.min(p.y, q.y), Math.max(p.x, q.x), Math.max(p.y, q.y)]
  }
  const all = selector => [...document.querySelectorAll(selector)]
  const sheet = document.documentElement.getBoundingClientRect()
  const wall = all(".wall")[0]
  return {
    sheet: [sheet.left, sheet.top, sheet.right, sheet.bottom],
    drawn: [...all("svg > *:not(title)").map(each => box(each)), box(wall, 18)],
    panel: box(all("rect[rx='24']")[0]),
    wall: box(wall, 18),
    marks: all(".mark, .ring").map(each => [1, -1].map(side => box(each, side * each.getAttribute("stroke-width") / 2))),
    underlines: all(".underline").map(each => box(each)),
    texts: all("text").map(each => [each.textContent, !!each.closest(".plan"), box(each, 0, 0.15)]),
  }
})()"""


class Browser:
    def __init__(self, profile):
        command = 'exec chromium --headless --no-sandbox --remote-debugging-pipe --user-data-dir="$0" 3<&0 4>&1 >/dev/null 2>&1'
        self.process = subprocess.Popen(["sh", "-c", command, profile], stdin=subprocess.PIPE, stdout=subprocess.PIPE)
        self.unread, self.session = b"", {}
        tab = self.call("Target.createTarget", url="about:blank")
        self.session = self.call("Target.attachToTarget", flatten=True, **tab)
        self.call("Page.enable")

    def receive(self):
        while b"\0" not in self.unread:
            self.unread += self.process.stdout.read1() or sys.exit("Chromium stopped")
        message, self.unread = self.unread.split(b"\0", 1)
        return json.loads(message)

    def call(self, method, **params):
        self.process.stdin.write(json.dumps(dict(id=1, method=method, params=params, **self.session)).encode() + b"\0")
        self.process.stdin.flush()
        while "id" not in (reply := self.receive()):
            pass
        return reply["result"]

    def open(self, path):
        self.call("Page.navigate", url=path.as_uri())
        while self.receive().get("method") != "Page.loadEventFired":
            pass

    def close(self):
        self.session = {}
        self.call("Browser.close")
        self.process.wait()


def overlaps(a, b):
    return max(a[0], b[0]) < min(a[2], b[2]) and max(a[1], b[1]) < min(a[3], b[3])


def contains(a, b, slack=0.1):
    return a[0] - slack <= b[0] and a[1] - slack <= b[1] and b[2] <= a[2] + slack and b[3] <= a[3] + slack


def faults(browser):
    for paper, (width, height) in PAPERS.items():
        pdf = browser.call("Page.printToPDF", paperWidth=width / 25.4, paperHeight=height / 25.4)
        pages = len(re.findall(rb"/Type /Page\b", base64.b64decode(pdf["data"])))
        if pages != 1:
            yield f"{pages} pages on {paper}"

    seen = browser.call("Runtime.evaluate", expression=MEASURE, returnByValue=True)["result"]["value"]
    if not all(contains(seen["sheet"], box) for box in seen["drawn"]):
        yield "something is cut off"
    if overlaps(seen["wall"], seen["panel"]):
        yield "the plan overlaps the panel"
    for text, is_in_plan, box in seen["texts"]:
        if overlaps(box, seen["panel"]) and not contains(seen["panel"], box):
            yield f"{text!r} crosses the panel's edge"
        if overlaps(box, seen["wall"]) and not is_in_plan:
            yield f"{text!r} overlaps the plan"
        if any(overlaps(box, outside) and not contains(inside, box) for outside, inside in seen["marks"]):
            yield f"{text!r} crosses a fact's mark"
        if any(overlaps(box, line) for line in seen["underlines"]):
            yield f"{text!r} touches an underline"
    for line in seen["underlines"]:
        if any(overlaps(line, outside) and not contains(inside, line) for outside, inside in seen["marks"]):
            yield "an underline crosses a fact's mark"
    for a, b in itertools.combinations(seen["texts"], 2):
        if overlaps(a[2], b[2]):
            yield f"{a[0]!r} overlaps {b[0]!r}"


if not shutil.which("chromium"):
    print("Nothing was printed, since chromium isn't installed.")
    sys.exit(0)

found = []
with tempfile.TemporaryDirectory() as folder:
    browser = Browser(f"{folder}/profile")
    try:
        for index, order in enumerate(ORDERS):
            out = pathlib.Path(folder, str(index))
            subprocess.run([os.environ["PROGRAM"], *order.split(), "-o", out], check=True, stdout=subprocess.DEVNULL)
            key, worksheet = sorted(out.iterdir())
            for sheet in key, worksheet:
                browser.open(sheet)
                found += [f"{order}: {sheet.name}: {fault}" for fault in faults(browser)]
    finally:
        browser.close()
sys.exit("\n".join(found) or 0)
