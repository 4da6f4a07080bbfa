#!/usr/bin/env python3
# The giraffe's patches carry on over corners whose panels were printed at three different fittings.
import re
from pathlib import Path

from seams import check_coat, example, with_pale

second, third = Path("second.txt"), Path("third.txt")
larger = re.sub(r"(panel body-left patches) \d+", r"\1 200", example.read_text())
second.write_text(with_pale(larger, "fore-left-inner", 35))
third.write_text(with_pale(second.read_text(), "belly", 50))
printed = check_coat(third, "third", "--after", example, "--after", second)
assert printed[0] == "coat b69170, refit 2: 15 kept, 1 to print"
