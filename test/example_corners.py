#!/usr/bin/env python3
# The giraffe's patches carry on over corners whose panels were printed at three different fittings.
import re

from common import EXAMPLE, with_pale
from seams import draw_and_check

larger = re.sub(r"(panel body-left patches) \d+", r"\1 200", EXAMPLE)
second = with_pale(larger, "fore-left-inner", 35)
printed, _ = draw_and_check("third", with_pale(second, "belly", 50), after=[EXAMPLE, second])
assert printed.startswith("coat b69170, refit 2: 15 kept, 1 to print\n")
