#!/usr/bin/env python3
# Runs README.md's examples through the built program, and reads the previews with another decoder.
import os, pathlib, struct, zlib
from tool import example, project, rehearse

FULL, MARKER = 253, 254


def read_png(path):
    data = path.read_bytes()
    assert data[:8] == b"\x89PNG\r\n\x1a\n"
    chunks, at = {}, 8
    while at < len(data):
        (size,) = struct.unpack_from(">I", data, at)
        chunk = data[at + 4 : at + 8 + size]
        assert struct.unpack_from(">I", data, at + 8 + size) == (zlib.crc32(chunk),)
        chunks[chunk[:4]] = chunk[4:]
        at += size + 12

    assert list(chunks) == [b"IHDR", b"PLTE", b"IDAT", b"IEND"]
    width, height = struct.unpack_from(">II", chunks[b"IHDR"])
    filtered = zlib.decompress(chunks[b"IDAT"])
    assert len(filtered) == (width + 1) * height
    rows = [bytes(width)]
    for start in range(0, len(filtered), width + 1):
        assert filtered[start] == 2  # Each row is a difference from the one above.
        differences = filtered[start + 1 : start + 1 + width]
        rows.append(bytes((above + step) % 256 for above, step in zip(rows[-1], differences)))
    return rows[1:]


def check_shown(**options):
    report = rehearse(example / "stars.csv", camera=example / "camera.txt", target="quasar",
                      seconds=60, center="83.6,22", **options).stdout
    shown = "".join(f"    {line}".rstrip() + "\n" for line in report.splitlines())
    assert shown in (project / "README.md").read_text(), report


check_shown(angles="4", limit="5%", out="swept")
assert sorted(os.listdir("swept")) == ["angle-004.png", "angle-072.75.png"]

check_shown(angles="0,45,60,105", sky=18.5, out="moonlit")
check_shown(angles="0,45,60,105", out="previews")
previews = {path.name: read_png(path) for path in pathlib.Path("previews").iterdir()}
assert sorted(previews) == ["angle-000.png", "angle-045.png", "angle-060.png", "angle-105.png"]

# The target is 60" east and 28" south of the center, which at angle 0 is pixel (212, 460). The
# bright star's spill runs down column 209.
rows = previews["angle-000.png"]
assert rows[460][209] == FULL and rows[460][212 + 12] == MARKER

# At the recommended angle, no pixel near the middle of the close-up is full.
assert all(FULL not in row[1268:1308] for row in previews["angle-060.png"][300:340])

# The sky isn't drawn, so there the target looks just as it does without one.
moonlit = read_png(pathlib.Path("moonlit/angle-060.png"))
assert all(row[1268:1308] == dark[1268:1308]
           for row, dark in zip(moonlit[300:340], previews["angle-060.png"][300:340]))
