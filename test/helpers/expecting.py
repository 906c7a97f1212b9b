"""Ends a script with a message, if what it found isn't what it expected."""
import sys


def expect(what, seen, expected):
    if seen != expected:
        sys.exit(f"{what}: found {seen}, and expected {expected}")
