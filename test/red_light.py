#!/usr/bin/env python3
"""Reads the red light's tint from pictures of the scenes in site/src/views/red_light.tests."""
import struct
import subprocess
import sys
import zlib
from pathlib import Path

SCENES = ["page", "town_list", "skyline", "differing_sessions", "storage_notice"]
BLACK = (0, 0, 0)


def picture_of(scene, light):
    return Path(f"tmp/screenshots/red-light-{light}-{scene}.png")


def photograph():
    # A scene that fails takes no picture, and an old one mustn't stand in for it.
    pictures = [picture_of(scene, light) for scene in SCENES for light in ["on", "off"]]
    for picture in pictures:
        picture.unlink(missing_ok=True)
    line = "photograph(each(Scene.all), each(true, false))"
    command = ["stet", "eval", "site/src/views/red_light.stet", "--for", "8m", line]
    run = subprocess.run(command, capture_output=True, text=True)
    if not all(picture.exists() for picture in pictures):
        sys.exit(run.stdout + run.stderr)


def predicted(method, left, above, corner):
    """What each of PNG's five ways of filtering a row expects a byte to be."""
    if method == 4:
        return min(left, above, corner, key=lambda byte: abs(left + above - corner - byte))
    return (0, left, above, (left + above) // 2)[method]


def read_pixels(path):
    """A PNG's red, green and blue values, from its top left corner."""
    png = path.read_bytes()
    width, height, depth, kind = struct.unpack(">IIBB", png[16:26])
    size = {(8, 2): 3, (8, 6): 4}[depth, kind]
    packed, at = b"", 8
    while at < len(png):
        length, name = struct.unpack(">I4s", png[at : at + 8])
        if name == b"IDAT":
            packed += png[at + 8 : at + 8 + length]
        at += length + 12

    # Each row begins with a blank pixel here, so that every real one has another to its left.
    filtered, stride = zlib.decompress(packed), 1 + width * size
    pixels, above = [], bytes(size + width * size)
    for start in range(0, height * stride, stride):
        method = filtered[start]
        row = bytearray(size) + filtered[start + 1 : start + stride]
        for i in range(size, len(row)):
            row[i] = (row[i] + predicted(method, row[i - size], above[i], above[i - size])) % 256
        pixels += zip(row[size::size], row[size + 1 :: size], row[size + 2 :: size])
        above = row
    return pixels


def is_red(pixel):
    red, green, blue = pixel
    return red > 0 and green == blue == 0


def faults_of(scene):
    on, off = (read_pixels(picture_of(scene, light)) for light in ["on", "off"])
    if not all(is_red(pixel) or pixel == BLACK for pixel in on):
        yield "something isn't tinted"
    if max(on)[0] < 128:
        yield "nothing is bright enough to read"
    if on[0] != BLACK:
        yield "the ground isn't black"
    if any(is_red(pixel) for pixel in off):
        yield "something is tinted with the light off"
    if off[0] == BLACK:
        yield "the ground is black with the light off"


photograph()
faults = [f"{scene}: {fault}" for scene in SCENES for fault in faults_of(scene)]
sys.exit("\n".join(faults) or 0)
