#!/usr/bin/env python3
"""Works out the answers in tests/pinned.txt again, and fails if it gets different ones.

This is a second implementation of `place`, down to its hashes. It shares no code with the package,
and scores every device instead of descending. To pin a new case, add it with any answer, and copy
the one that this prints. tests/pinned.tests checks the package against the same file.
"""
import sys
from collections import Counter
from pathlib import Path

MASK = 2**64 - 1
ONE = 2**32
P1, P2, P3 = 0x9E3779B185EBCA87, 0xC2B2AE3D27D4EB4F, 0x165667B19E3779F9
P4, P5 = 0x85EBCA77C2B2AE63, 0x27D4EB2F165667C5


def xxh64(data, seed=0):
    def rotate(n, by):
        n &= MASK
        return (n << by | n >> (64 - by)) & MASK

    def absorb(lane, word):
        return rotate(lane + word * P2, 31) * P1 & MASK

    def number(at, size):
        return int.from_bytes(data[at : at + size], "little")

    at, h = 0, seed + P5
    if len(data) >= 32:
        lanes = [seed + P1 + P2, seed + P2, seed, seed - P1]
        while at + 32 <= len(data):
            lanes = [absorb(lane, number(at + 8 * i, 8)) for i, lane in enumerate(lanes)]
            at += 32
        h = sum(rotate(lane, by) for lane, by in zip(lanes, (1, 7, 12, 18)))
        for lane in lanes:
            h = (h ^ absorb(0, lane)) * P1 + P4
    h += len(data)
    while at + 8 <= len(data):
        h = rotate(h ^ absorb(0, number(at, 8)), 27) * P1 + P4
        at += 8
    if at + 4 <= len(data):
        h = rotate(h ^ number(at, 4) * P1, 23) * P2 + P3
        at += 4
    for byte in data[at:]:
        h = rotate(h ^ byte * P5, 11) * P1
    h &= MASK
    h = (h ^ h >> 33) * P2 & MASK
    h = (h ^ h >> 29) * P3 & MASK
    return h ^ h >> 32


def splitmix(n):
    n = (n ^ n >> 30) * 0xBF58476D1CE4E5B9 & MASK
    n = (n ^ n >> 27) * 0x94D049BB133111EB & MASK
    return n ^ n >> 31


def log2_by_squaring(number):
    bits = 0
    for _ in range(32):
        number = number * number // ONE
        bit = number >= 2 * ONE
        number, bits = number >> bit, 2 * bits + bit
    return bits


LOGARITHMS = [log2_by_squaring(ONE + step * ONE // 256) for step in range(256)] + [ONE]


def minus_log2(hash_):
    odd = hash_ | 1
    whole = 65 - odd.bit_length()
    step, within = divmod((odd << whole & MASK) >> 32, 2**24)
    low, high = LOGARITHMS[step], LOGARITHMS[step + 1]
    return whole * ONE - low - (high - low) * within // 2**24


class Tree:
    """A branch is the tuple of the names that lead to it, and a device is a branch at the bottom."""

    def __init__(self, levels):
        self.levels, self.devices, self.down = levels, [], set()
        self.ids, self.weights = {(): 0}, Counter()

    def add(self, device, weight):
        self.devices.append(device)
        for depth in range(1, len(device) + 1):
            branch = device[:depth]
            self.ids[branch] = xxh64(branch[-1].encode(), self.ids[branch[:-1]])
            self.weights[branch] += weight

    def preferences(self, key):
        hashed, draws, lowest, times = xxh64(key), {}, {}, {(): 0}
        for branch, weight in self.weights.items():
            draws[branch] = minus_log2(splitmix(hashed ^ self.ids[branch])) * (MASK // weight)
            lowest[branch[:-1]] = min(draws[branch], lowest.get(branch[:-1], draws[branch]))
        for branch, draw in draws.items():  # A parent always comes before its children.
            times[branch] = times[branch[:-1]] + draw - lowest[branch[:-1]]
        up = [device for device in self.devices if device[-1] not in self.down]
        return sorted(up, key=lambda device: (times[device], device))

    def place(self, key, copies, at_least, at_most):
        order, chosen = self.preferences(key), []
        for depth, total in sorted(at_least) + [(len(self.levels) + 1, copies)]:
            for device in order:
                if len(chosen) < total and all(
                    sum(other[:level] == device[:level] for other in chosen) < limit
                    for level, limit in at_most + [(depth, 1)]
                ):
                    chosen.append(device)
        return " ".join(device[-1] for device in chosen)


def grid(fan_outs):
    paths = [()]
    for fan_out in fan_outs:
        paths = [path + (str(n),) for path in paths for n in range(fan_out)]
    return [(path[:-1] + (f"d{n}",), 1 + n % 5) for n, path in enumerate(paths)]


def parts(tree, words, sign):
    pairs = [word.split(sign) for word in words if sign in word]
    return [(tree.levels.index(level) + 1, int(count)) for level, count in pairs]


def numbered_key(n):
    return str(n).encode() + bytes((n + 7 * at) % 256 for at in range(n % 300))


def main():
    assert xxh64(b"") == 0xEF46DB3751D8E999  # This is from xxHash's own tests.
    path, checked, wrong = Path(__file__).parent.parent / "tests/pinned.txt", 0, 0
    for number, line in enumerate(path.read_text(encoding="utf-8").splitlines(), 1):
        if not line or line.startswith("#"):
            continue
        question, _, pinned = line.partition("=>")
        command, *words = question.split()
        answer = ""
        if command == "levels":
            tree = Tree(words)
        elif command == "devices":
            for word in words:
                names, _, weight = word.partition(":")
                tree.add(tuple(names.split("/")), int(weight or 1))
        elif command == "grid":
            for device, weight in grid(map(int, words)):
                tree.add(device, weight)
        elif command == "down":
            tree.down.update(words)
        elif command == "rule":
            rule = (int(words[0]), parts(tree, words, ">="), parts(tree, words, "<="))
        elif command == "key":
            text, _, times = "".join(words).partition("*")
            answer = tree.place(text.encode() * int(times or 1), *rule)
        elif command == "keys":
            placements = (tree.place(numbered_key(n), *rule) + "\n" for n in range(int(words[0])))
            answer = f"{xxh64(''.join(placements).encode()):016x}"
        elif command == "logarithms":
            values = (f"{minus_log2(splitmix(n) >> n % 64)}\n" for n in range(int(words[0])))
            answer = f"{xxh64(''.join(values).encode()):016x}"
        else:
            sys.exit(f"line {number}: unknown command {command}")
        checked += "=>" in line
        if answer != pinned.strip():
            print(f"line {number}: {question}=> {answer}")
            wrong += 1
    print(f"{checked} answers, {wrong} different")
    sys.exit(1 if wrong or not checked else 0)


if __name__ == "__main__":
    main()
