"""Finds the notes in a recording, knowing nothing of how they were made."""
import array
import base64
import cmath
import collections
import math

# `at` is in seconds, and `side` is "left" or "right".
Note = collections.namedtuple("Note", "at pitch side")

# A note starts at the first loud sample after a lull, so the notes mustn't come close together.
LOUD = 0.04
LULL_SECONDS = 0.3


class Recording:
    def __init__(self, left, right, rate):
        self.left = array.array("f", base64.b64decode(left))
        self.right = array.array("f", base64.b64decode(right))
        self.rate = rate

    def peak(self):
        return max(map(abs, self.left + self.right))

    def notes(self):
        mono = [left + right for left, right in zip(self.left, self.right)]
        found, last_loud = [], -math.inf
        for i, sample in enumerate(mono):
            if abs(sample) < LOUD:
                continue
            if i - last_loud > LULL_SECONDS * self.rate:
                pitch = pitch_of(mono[i : i + self.rate // 4], self.rate)
                found.append(Note(i / self.rate, pitch, self.side_at(i)))
            last_loud = i
        return found

    def side_at(self, start):
        attack = slice(start, start + self.rate // 50)
        is_left = sum(map(abs, self.left[attack])) > sum(map(abs, self.right[attack]))
        return "left" if is_left else "right"


def pitch_of(samples, rate):
    """The MIDI number of the lowest strong tone, to the nearest fifth of a semitone."""
    size = len(samples)
    windowed = [x * (1 - math.cos(math.tau * i / size)) for i, x in enumerate(samples)]

    def strength(pitch):
        turn = cmath.exp(1j * math.tau * 440 * 2 ** ((pitch - 69) / 12) / rate)
        total = 0
        for x in windowed:
            total = total * turn + x
        return abs(total)

    strengths = {pitch: strength(pitch) for pitch in range(30, 100)}
    least = max(strengths.values()) / 4
    lowest = min(pitch for pitch, found in strengths.items() if found > least)
    return max((lowest + fifths / 5 for fifths in range(-5, 8)), key=strength)
