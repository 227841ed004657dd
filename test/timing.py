"""A check of speed compares the processor time of two runs, so it doesn't depend on the machine's speed."""


def least_times(first, second):
    """Each argument makes a run, and returns its seconds. A busy machine only ever adds time, so if one
    takes over twice as long as the other, both are tried up to three times, and each one's least counts."""
    times = first(), second()
    for _ in range(2):
        if max(times) > 2 * min(times):
            times = min(times[0], first()), min(times[1], second())
    return times


def check(slowdowns):
    """Each case has the slowdown that was measured, and the most that's allowed."""
    for case, (measured, limit) in slowdowns.items():
        print(f"{case}: {measured:.1f} times as long, against a limit of {limit}")
    assert all(measured <= limit for measured, limit in slowdowns.values())
