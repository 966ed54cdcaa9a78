#!/usr/bin/env python3
"""Runs the built program on examples/pack.layout, and reads its files as a user's reader would.

This reader is written by hand for the one format, so it shares nothing with the program.
"""
import csv
import os
import pathlib
import re
import struct
import subprocess


class Rejected(Exception):
    pass


class PackReader:
    """Stops at the first broken rule, unless that's the one that it forgets to check."""

    def __init__(self, data, forgotten):
        self.data, self.forgotten, self.at = data, forgotten, 0
        self.values, self.parts = set(), []

    def check(self, holds, rule):
        if not holds and rule != self.forgotten:
            raise Rejected(rule)
        return holds

    def take(self, size):
        self.check(self.at + size <= len(self.data), "complete")
        self.at += size
        return self.data[self.at - size:self.at]

    def number(self, name, code, low=None, high=None):
        (value,) = struct.unpack("<" + code, self.take(struct.calcsize("<" + code)))
        self.values.add(f"{name} = {value}")
        self.check(low is None or low <= value <= high, name + ".range")
        return value

    def part(self, name, start, read):
        if not self.check(start <= len(self.data), name + ".in_bounds"):
            return []
        self.at = start
        content = read()
        is_separate = all(max(start, low) >= min(self.at, high) for low, high in self.parts)
        self.check(is_separate, name + ".separate")
        self.parts.append((start, self.at))
        return content

    def entry(self):
        kind = self.number("entry.kind", "B")
        self.check(kind <= 2, "entry.kind.tag")
        body_size = self.number("entry.body_size", "B")
        start = self.at
        if kind == 1:
            self.number("point.x", "h", -1000, 1000)
            self.number("point.y", "h", -1000, 1000)
        if kind == 2:
            self.take(self.number("label.length", "B", 1, 40))
        self.check(self.at - start == body_size, "entry.body_size.size")
        self.check(not any(self.take(-self.at % 4)), "entry.pad.padding")
        return self.number("entry.data_size", "H", 0, 512), self.number("entry.data_start", "H")

    def pack(self):
        self.check(self.take(4) == b"PACK", "pack.magic.magic")
        self.number("pack.version", "B", 1, 3)
        count = self.number("pack.count", "B", 0, 16)
        file_size = self.number("pack.file_size", "H", 0, 4096)
        self.check(file_size == len(self.data), "pack.file_size.size")
        table_start = self.number("pack.table_start", "I")
        self.check(table_start % 4 == 0, "pack.table.aligned")
        self.parts.append((0, self.at))
        entries = self.part("pack.table", table_start, lambda: [self.entry() for _ in range(count)])
        for size, start in entries:
            self.part("entry.data", start, lambda: self.take(size))
        self.check(max(end for _, end in self.parts) == len(self.data), "no_trailing")


def read(data, forgotten=None):
    """Returns the broken rule, or "-", and the values that were read."""
    reader = PackReader(data, forgotten)
    try:
        reader.pack()
    except Rejected as rejected:
        return str(rejected), reader.values
    return "-", reader.values


layout = pathlib.Path(__file__).resolve().parent.parent / "examples" / "pack.layout"
subprocess.run([os.environ["PROGRAM"], layout, "cases"], check=True)
with open("cases/expected.tsv") as listing:
    rows = list(csv.DictReader(listing, delimiter="\t"))

assert set(os.listdir("cases")) == {row["file"] for row in rows} | {"expected.tsv", "uncovered.tsv"}
assert len({row["rule"] for row in rows if row["expected"] == "reject"}) == 18
for row in rows:
    data = pathlib.Path("cases", row["file"]).read_bytes()
    rule, values = read(data)
    assert rule == row["rule"] and (rule == "-") == (row["expected"] == "accept"), row
    assert set(re.findall(r"[\w.]+ = -?\d+", row["tests"])) <= values, row

    # The fault is the only one, so a reader that forgets that check accepts the file.
    if rule != "complete":
        assert read(data, forgotten=rule)[0] == "-", row
