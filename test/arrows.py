#!/usr/bin/env python3
"""Takes pictures of the plan, and sees that no arrow lies on a token's name, a bed's words or a sign.

A page test can't read the screen's pixels, which is why this is a script.
"""
import re
import struct
import subprocess
import sys
import zlib
from pathlib import Path

PROJECT = Path(__file__).resolve().parent.parent
INK = (0x0B, 0x72, 0x85)

# At 08:00 the arrows cross W37 and several notes, and at 20:00 one crosses Bay 4's Bug sign.
SCENES = {
    "morning": 'tab = open_tab("/")',
    "evening": 'tab = open_tab("/"); book_everyone_until(tab, "Monday 20:00"); '
    'tab.click(planned(71)); tab.click("Book option 1"); tab.click(planned(73))',
}

# A name takes up the middle of its token, so this share of each side is left out.
MARGINS = {".piece .token": 0.2, ".bed .name, .bed .state, .bed .note, .sign span": 0}


def photograph(name, steps, width):
    """Returns the picture's path, and the boxes that have to be clear."""
    lists = (
        f'tab.bounding_boxes(css("{selector}"))'
        f'.map(it => "<{{it.x}} {{it.y}} {{it.width}} {{it.height}} {margin}>").join("")'
        for selector, margin in MARGINS.items()
    )
    line = f'{steps}; tab.resize({width}, 900); tab.scroll_by(css("html"), 0.0, -5000.0); wait(1s); '
    line += f'tab.screenshot("{name}"); {" + ".join(lists)}'
    command = ["stet", "eval", "-v", "site/src/page.tests"]
    output = subprocess.run(command, cwd=PROJECT, input=line, text=True, capture_output=True)
    boxes = [[float(n) for n in box.split()] for box in re.findall(r"<([\d. ]+)>", output.stdout)]
    if output.returncode != 0 or len(boxes) < 50:
        sys.exit(output.stdout + output.stderr)
    return PROJECT / f"tmp/screenshots/{name}.png", boxes


def read_png(path):
    """Returns the picture's rows, each a list of colors."""
    data, at, packed = path.read_bytes(), 8, b""
    width, height, _, kind = struct.unpack(">IIBB", data[16:26])
    while at < len(data):
        size, tag = struct.unpack(">I4s", data[at : at + 8])
        packed += data[at + 8 : at + 8 + size] if tag == b"IDAT" else b""
        at += size + 12

    step = {2: 3, 6: 4}[kind]
    raw, stride, rows = zlib.decompress(packed), width * step + 1, []
    above = bytearray(step + width * step)
    for y in range(height):
        method, row = raw[y * stride], bytearray(step) + raw[y * stride + 1 : (y + 1) * stride]
        for i in range(step, len(row)):
            left, up, corner = row[i - step], above[i], above[i - step]
            if method == 4:
                guess = min(left, up, corner, key=lambda it: abs(left + up - corner - it))
            else:
                guess = (0, left, up, (left + up) // 2)[method]
            row[i] = (row[i] + guess) % 256
        rows.append([tuple(row[i : i + 3]) for i in range(step, len(row), step)])
        above = row
    return rows


def has_ink(rows, x, y, width, height, margin):
    across = range(round(x + margin * width) + 1, round(x + (1 - margin) * width) - 1)
    down = range(round(y + margin * height) + 1, round(y + (1 - margin) * height) - 1)
    return any(rows[j][i] == INK for i in across for j in down)


def main():
    failures = 0
    for scene, steps in SCENES.items():
        for width in [390, 1440]:
            path, boxes = photograph(f"arrows-{scene}-{width}", steps, width)
            rows = read_png(path)
            assert any(INK in row for row in rows), "the arrows have changed color"
            covered = [box[:4] for box in boxes if has_ink(rows, *box)]
            failures += len(covered)
            print(f"{path.name}: {len(covered)} of {len(boxes)} are covered", *covered)
    return 1 if failures else 0


if __name__ == "__main__":
    sys.exit(main())
