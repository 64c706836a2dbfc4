#!/usr/bin/env python3
"""Runs README.md's example twice, and expects the output that README.md shows each time."""
import os
import re
import shlex
import subprocess
from pathlib import Path

readme = (Path(__file__).resolve().parent.parent / "README.md").read_text()
example, shown = re.search(r"```bash\n(.*?)```\n```text\n(.*?)```", readme, re.DOTALL).groups()
example = example.replace("7400", os.environ["PORT"])
example = example.replace("tmp/main", shlex.quote(os.environ["PROGRAM"]))

for _ in range(2):
    run = subprocess.run(["bash", "-c", example], capture_output=True, text=True, timeout=60)
    assert (run.returncode, run.stdout, run.stderr) == (0, shown, ""), run
