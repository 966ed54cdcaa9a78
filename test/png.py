#!/usr/bin/env python3
"""Runs the built program on examples/png.layout, and checks its CRCs against zlib's."""
import csv
import os
import pathlib
import subprocess
import zlib


def make_set(layout, folder):
    subprocess.run([os.environ["PROGRAM"], layout, folder], check=True)
    with open(f"{folder}/expected.tsv") as listing:
        rows = list(csv.DictReader(listing, delimiter="\t"))
    return [(row, pathlib.Path(folder, row["file"]).read_bytes()) for row in rows]


def check(files, name, start, end_of):
    """The CRC covers the bytes from `start` to `end_of(file)`, and comes right after them."""
    faults = 0
    for row, data in files:
        if row["rule"] == "complete":
            continue
        end = end_of(data)
        actual = zlib.crc32(data[start:end])
        wrong = {
            f"the lowest bit of {name} is wrong": actual ^ 1,
            f"the highest bit of {name} is wrong": actual ^ 1 << 31,
            f"{name} is left as 0": 0,
        }
        stored = int.from_bytes(data[end:end + 4], "big")
        assert stored == wrong.get(row["tests"], actual), row
        assert (stored != actual) == (row["rule"] == f"{name}.checksum"), row
        faults += stored != actual
    assert faults == 3


example = pathlib.Path(__file__).resolve().parent.parent / "examples" / "png.layout"
check(make_set(example, "png"), "png.crc", 12, lambda data: 29)

# A chunk that fills the default limit.
pathlib.Path("chunk.layout").write_text(
    'endian big record chunk { n: u32  kind: "IDAT"  d: bytes[n]  crc: u32 checksum crc32 of kind..d }'
)
files = make_set("chunk.layout", "chunk")
assert max(len(data) for _, data in files) == 1 << 20
check(files, "chunk.crc", 4, lambda data: 8 + int.from_bytes(data[:4], "big"))
