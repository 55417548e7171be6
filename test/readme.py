#!/usr/bin/env python3
"""Runs README.md's commands on the sample, and checks that they give what it shows."""
import os
import re
import subprocess
from pathlib import Path
from textwrap import indent

import recount

project = Path(__file__).resolve().parent.parent
readme = (project / "README.md").read_text()
Path("sample").symlink_to(project / "sample")

saving, planning = (
    subprocess.run([os.environ["PROGRAM"], *arguments.split()], check=True, capture_output=True, text=True)
    for arguments in re.findall(r"^    tmp/main (.*)$", readme, re.MULTILINE)
)
assert saving.stdout == ""
assert f"\n\n{indent(planning.stdout, '    ')}\n" in readme, planning.stdout

title = re.search(r"<title>(.*?)</title>", Path("plot.svg").read_text())[1]
assert f'"{title}"' in " ".join(readme.split()), title
verdicts = recount.check(Path("sample"), (10, 8, 1)).verdicts
assert list(verdicts.items()) == re.findall(r"^\| (.*) \| (.*: .*) \|$", readme, re.MULTILINE), verdicts
