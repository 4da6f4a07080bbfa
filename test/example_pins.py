#!/usr/bin/env python3
# Pins every byte of the pictures in the giraffe's first coat and in a first refit. If this fails, a
# panel printed now may not match those that a workshop already has.
import hashlib

from common import EXAMPLE, LONGER_FORELEGS, draw

for folder, pattern, after, pin in [
    ("coat", EXAMPLE, [], "882cfe66f320e515"),
    ("refit", LONGER_FORELEGS, [EXAMPLE], "5800b2f4d1347dee"),
]:
    _, pictures = draw(folder, pattern, after)
    digest = hashlib.sha256("".join(pictures.values()).encode()).hexdigest()
    assert digest.startswith(pin), f"the pictures of the example's {folder} have changed"
