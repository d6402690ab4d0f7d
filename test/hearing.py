"""Finds the notes in a recording, knowing nothing of how they were made."""
import cmath
import math


def pitch_of(samples, rate):
    """The MIDI number of the lowest strong tone, to the nearest fifth of a semitone."""
    size = len(samples)
    windowed = [x * (1 - math.cos(math.tau * i / size)) for i, x in enumerate(samples)]

    def strength(pitch):
        turn = cmath.exp(1j * math.tau * 440 * 2 ** ((pitch - 69) / 12) / rate)
        total = 0
        for x in windowed:
            total = total * turn + x
        return abs(total)

    strengths = {pitch: strength(pitch) for pitch in range(30, 100)}
    least = max(strengths.values()) / 4
    lowest = min(pitch for pitch, found in strengths.items() if found > least)
    return max((lowest + fifths / 5 for fifths in range(-5, 8)), key=strength)
