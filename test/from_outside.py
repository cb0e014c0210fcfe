#!/usr/bin/env python3
"""Adds the library to another project, as a user would."""
import subprocess
import tempfile
from pathlib import Path

library = Path(__file__).resolve().parent.parent

with tempfile.TemporaryDirectory() as folder:
    user = Path(folder, "user")
    subprocess.run(["stet", "new", user, "tool", "empty"], check=True, stdout=subprocess.DEVNULL)
    subprocess.run(["stet", "add", library, "acme/parts_life"], check=True, cwd=user)
