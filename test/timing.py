"""Times the built program, $PROGRAM, by the processor time that it takes."""
import json
import os
import pathlib
import resource
import subprocess


def run(plan, *options):
    """Returns the seconds that it took, and the staking list."""

    def seconds_so_far():
        usage = resource.getrusage(resource.RUSAGE_CHILDREN)
        return usage.ru_utime + usage.ru_stime

    pathlib.Path("plan.json").write_text(json.dumps(plan))
    start = seconds_so_far()
    command = [os.environ["PROGRAM"], "plan.json", "--out", "out", *options]
    subprocess.run(command, check=True, capture_output=True)
    return seconds_so_far() - start, pathlib.Path("out/stations.csv").read_text()


def least_times(first, second):
    """Each argument makes a run, and returns its seconds. A busy machine only ever adds time, so if one
    takes over twice as long as the other, both are tried up to three times, and each one's least counts."""
    times = first(), second()
    for _ in range(2):
        if max(times) > 2 * min(times):
            times = min(times[0], first()), min(times[1], second())
    return times


def check(slowdowns):
    """Each case has the slowdown that was measured, and the most that's allowed."""
    for case, (measured, limit) in slowdowns.items():
        print(f"{case}: {measured:.1f} times as long, against a limit of {limit}")
    assert all(measured <= limit for measured, limit in slowdowns.values())
