# What the scripts share: a way to run the built program, $PROGRAM, and the example to run it on.
import os
import re
import subprocess
from pathlib import Path

PROJECT = Path(__file__).resolve().parent.parent
EXAMPLE = (PROJECT / "examples" / "giraffe.txt").read_text()
LONGER_FORELEGS = re.sub(r"(1\d\d0),4800", r"\1,4950", EXAMPLE)

# Pictures round each coordinate to 0.01 mm, which moves a point by less than this.
ROUNDING = 0.008


def with_pale(pattern, name, pale):
    """Pales each panel whose name matches a regular expression."""
    return re.sub(rf"^panel {name} .*", rf"\g<0> pale {pale}", pattern, flags=re.MULTILINE)


def draw(folder, pattern, after=()):
    """Draws a pattern's text, as a refit of any in `after`.

    Returns what was printed, and each picture by its panel's name, in the order of the files' names.
    """
    Path(f"{folder}.txt").write_text(pattern)
    command = [os.environ["PROGRAM"], f"{folder}.txt", folder]
    for at, earlier in enumerate(after):
        Path(f"{folder}.{at}.txt").write_text(earlier)
        command += ["--after", f"{folder}.{at}.txt"]

    printed = subprocess.check_output(command, text=True)
    paths = sorted(Path(folder).iterdir())
    assert all(path.suffix == ".svg" for path in paths), paths
    return printed, {path.stem: path.read_bytes().decode() for path in paths}
