"""Writes shot files from FORMAT.md alone, so that the scripts also test the program against it."""
import struct
import zlib

INK, PAINT = 0, 1


def name(text):
    return bytes([len(text)]) + text.encode()


def run(length, number):
    return struct.pack("<HH", length, number)


def shot_file(width, height, palette, drawings):
    """An entry is its name, its kind, and its day and night colors in hex. A drawing is its runs."""
    parts = [b"PNTSHOT\1", struct.pack("<HHH", width, height, len(palette))]
    parts += [name(text) + bytes([kind]) + bytes.fromhex(day + night) for text, kind, day, night in palette]
    parts += [name(f"A{index + 1}") + runs for index, runs in enumerate(drawings)]
    contents = b"".join(parts)
    return contents + struct.pack("<I", zlib.crc32(contents))
