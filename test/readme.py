#!/usr/bin/env python3
"""Runs README.md's example against the built server, and compares it with the output that's shown."""
import os, pathlib, re, subprocess

from client import with_server


def run_example():
    readme = (pathlib.Path(__file__).parent.parent / "README.md").read_text(encoding="utf-8")
    steps = re.findall(r"```sh\n(.*?)```\n(?:```text\n(.*?)```)?", readme, re.DOTALL)
    assert any(shown for _, shown in steps), "the example wasn't found"

    # One shell runs them all, since later steps use the first one's token.
    script = "echo ---\n".join(commands for commands, _ in steps).replace("http://127.0.0.1:8080", os.environ["URL"])
    printed = subprocess.check_output(["bash", "-e", "-o", "pipefail", "-c", script], encoding="utf-8", timeout=60)
    for (commands, shown), found in zip(steps, printed.split("---\n"), strict=True):
        assert not shown or found.strip() == shown.strip(), (commands, found)


with_server(run_example)
