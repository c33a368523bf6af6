#!/usr/bin/env python3
"""Runs the built program on callers' whole books, most of which fill the search's room.

The same seed has to give the same cards. Each digest is of all that the program printed for that
book before it was tuned.
"""
import hashlib

from books import books
from program import output_of

DIGESTS = {
    "4-couples-30-figures-idle-8": "c6b0af19f70d8111",
    "4-couples-30-figures-idle-16": "4751947ae14bd575",
    "4-couples-65-figures-idle-8": "0643b8474d5891b5",
    "4-couples-65-figures-idle-16": "17b35edbd8ff77ec",
    "4-couples-100-figures-idle-8": "70a1af0939faa400",
    "4-couples-100-figures-idle-16": "d309a6eb607f6b28",
    "6-couples-30-figures-idle-8": "b9cc9ccd89fc0a91",
    "6-couples-30-figures-idle-16": "12177e7a273c0af3",
    "6-couples-65-figures-idle-8": "6cb7065f70f15ba6",
    "6-couples-65-figures-idle-16": "06b184e82f4e27a1",
    "6-couples-100-figures-idle-8": "42a3b00897108d2d",
    "6-couples-100-figures-idle-16": "4506f12e2e96c5c5",
    "8-couples-30-figures-idle-8": "6f85eca62cfccc99",
    "8-couples-30-figures-idle-16": "77c5d53debb72d17",
    "8-couples-65-figures-idle-8": "9093ed0d65b7d736",
    "8-couples-65-figures-idle-16": "64f13558b15a0640",
    "8-couples-100-figures-idle-8": "1eba2ceabf61c47d",
    "8-couples-100-figures-idle-16": "9ae697a979596810",
}

for name, text in books().items():
    output = output_of(text, "--count", 10)
    assert hashlib.sha256(output.encode()).hexdigest()[:16] == DIGESTS[name], (name, output[:100])
