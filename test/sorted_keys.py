#!/usr/bin/env python3
"""Sorts every key of the example shoot, as some tools do, with a group that then comes before one
that it lists."""
import json
import os
import subprocess
import tempfile
from pathlib import Path

example = Path(__file__).resolve().parent.parent / "examples" / "shoot.json"
shoot = json.loads(example.read_text().replace('"World"', '"All"'))
june = {"territories": ["UK"], "media": ["online"], "from": "2027-06", "through": "2027-06"}
request = {"licensee": "Mode Monthly", "uses": [june]}

with tempfile.TemporaryDirectory() as scratch:
    for name, document in [("shoot.json", shoot), ("request.json", request)]:
        Path(scratch, name).write_text(json.dumps(document, sort_keys=True))

    command = [os.environ["PROGRAM"], "shoot.json", "request.json"]
    report = subprocess.check_output(command, cwd=scratch, text=True)

assert report.startswith("Ada (model): top-up 27.50\n"), report
assert "\nTotal: 110.00\n" in report, report
