#!/usr/bin/env python3
"""Answers the Screenshots port in screenshots.tests, since a test can't read files or decode a PNG."""
import base64
import json
import os
import struct
import sys
import zlib


def paeth(left, up, corner):
    guess = left + up - corner
    return min(left, up, corner, key=lambda near: abs(guess - near))


PREDICTORS = [
    lambda left, up, corner: 0,
    lambda left, up, corner: left,
    lambda left, up, corner: up,
    lambda left, up, corner: (left + up) // 2,
    paeth,
]


def decode(png):
    width, height, *layout = struct.unpack(">IIBBBBB", png[16:29])
    assert layout == [8, 2, 0, 0, 0], "only plain 8-bit RGB is read"

    packed, at = b"", 8
    while at < len(png):
        size, kind = struct.unpack(">I4s", png[at : at + 8])
        if kind == b"IDAT":
            packed += png[at + 8 : at + 8 + size]
        at += size + 12

    # Each row is given a black pixel on its left, for the predictors to start from.
    lines, stride = zlib.decompress(packed), 3 * width + 1
    rgb, above = bytearray(), bytes(stride + 2)
    for start in range(0, height * stride, stride):
        predict = PREDICTORS[lines[start]]
        row = bytearray(3) + lines[start + 1 : start + stride]
        for i in range(3, len(row)):
            row[i] = (row[i] + predict(row[i - 3], above[i], above[i - 3])) % 256
        rgb += row[3:]
        above = row

    return {"width": width, "rgb": base64.b64encode(rgb).decode()}


def take(name):
    # It's renamed, so that a later run can't pass on an old picture.
    path = f"tmp/screenshots/{name}.png"
    with open(path, "rb") as file:
        picture = decode(file.read())
    os.replace(path, f"tmp/screenshots/{name}.seen.png")
    return picture


for line in sys.stdin:
    call = json.loads(line)
    print(json.dumps({"ok": None if "reset" in call else take(*call["args"])}), flush=True)
