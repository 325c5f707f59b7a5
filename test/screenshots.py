"""Measures contrast in a screenshot, for high_contrast.py and for views/legibility.tests.

A page test can save a picture of the page, but can't look at its colors. So when it's run, this
answers the Screenshots port. It has no #! line, or `stet test --scripts` would run it as a test.
"""
import json
import struct
import sys
import zlib


def read_png(data):
    """Gives the rows of an 8-bit RGB picture, which is what Chromium saves."""
    width, height, depth, color_type = struct.unpack(">IIBB", data[16:26])
    assert (depth, color_type) == (8, 2), "the picture isn't 8-bit RGB"

    packed, at = b"", 8
    while at < len(data):
        size, kind = struct.unpack(">I4s", data[at : at + 8])
        if kind == b"IDAT":
            packed += data[at + 8 : at + 8 + size]
        at += size + 12

    filtered, stride = zlib.decompress(packed), 3 * width + 1
    rows = [bytes(3 * width)]
    for y in range(height):
        rows.append(unfilter(filtered[y * stride : (y + 1) * stride], rows[-1]))
    return rows[1:]


def unfilter(line, above):
    method, row, above = line[0], bytearray(3) + line[1:], bytes(3) + above
    for i in range(3, len(row)):
        left, up, corner = row[i - 3], above[i], above[i - 3]
        if method == 4:
            guess = min((left, up, corner), key=lambda it: abs(left + up - corner - it))
        else:
            guess = (0, left, up, (left + up) // 2)[method]
        row[i] = (row[i] + guess) % 256
    return bytes(row[3:])


def luminance(color):
    levels = [part / 255 for part in color]
    red, green, blue = [it / 12.92 if it <= 0.04045 else ((it + 0.055) / 1.055) ** 2.4 for it in levels]
    return 0.2126 * red + 0.7152 * green + 0.0722 * blue


def contrast(rows, box):
    """WCAG's ratio between the lightest and the darkest pixel in the box."""
    left, right = round(box["x"]), round(box["x"] + box["width"])
    top, bottom = round(box["y"]), round(box["y"] + box["height"])
    colors = {row[3 * x : 3 * x + 3] for row in rows[top:bottom] for x in range(left, right)}
    levels = [luminance(color) for color in colors]
    return (max(levels) + 0.05) / (min(levels) + 0.05)


if __name__ == "__main__":
    for request in map(json.loads, sys.stdin):
        answer = None
        if request.get("op") == "Screenshots.contrasts":
            name, boxes = request["args"]
            with open(f"tmp/screenshots/{name}.png", "rb") as file:
                rows = read_png(file.read())
            answer = [contrast(rows, box) for box in boxes]
        print(json.dumps({"ok": answer}), flush=True)
