"""Starts the built program, $PROGRAM, for the scripts."""
import csv
import json
import os
import pathlib
import resource
import shutil
import subprocess
import tempfile
import weakref

EXAMPLES = pathlib.Path(__file__).resolve().parent.parent / "examples"


def processor_seconds():
    usage = resource.getrusage(resource.RUSAGE_CHILDREN)
    return usage.ru_utime + usage.ru_stime


class Run:
    """A run that succeeded. It has a folder of its own, which lasts as long as this object does.

    `plan` is a file's path or a dictionary, and `stakes` is the text of a list.
    """

    def __init__(self, plan, stakes=None):
        folder = pathlib.Path(tempfile.mkdtemp())
        weakref.finalize(self, shutil.rmtree, folder)
        self.out = folder / "out"
        if isinstance(plan, dict):
            (folder / "plan.json").write_text(json.dumps(plan))
            plan = folder / "plan.json"

        command = [os.environ["PROGRAM"], plan, "--out", self.out]
        if stakes is not None:
            (folder / "stakes.csv").write_bytes(stakes.encode())
            command += ["--staked", folder / "stakes.csv"]

        start = processor_seconds()
        result = subprocess.run(command, capture_output=True, encoding="utf-8")
        self.seconds = processor_seconds() - start
        assert result.returncode == 0, result.stderr
        self.summary, self.warnings = result.stdout, result.stderr

    def text(self, name):
        return (self.out / name).read_bytes().decode()

    def rows(self, name):
        with open(self.out / name, encoding="utf-8") as table:
            return list(csv.DictReader(table))
