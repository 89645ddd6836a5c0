"""A month of passes, with a million portions and frequent faults, for the scripts to share."""
import random

PASSES, FILES, GAP = 1000, 500, 2600


def month(scale=1):
    """Every size and rate is multiplied by `scale`, which leaves the counts of portions alone."""
    rng = random.Random(1)
    names = [f"station{n}" for n in range(8)]
    link = {"jitter": 100, "loss_percent": 10, "duplicate_percent": 5}
    scenario = {
        "portion_bytes": 4096 * scale,
        "recorder_bytes": 4_000_000_000 * scale,
        "stations": [{"name": name, "delay": 500 * n, **link} for n, name in enumerate(names)],
        "files": [],
        "passes": [],
        "faults": [],
    }
    for n in range(FILES):
        at = n * GAP
        scenario["files"].append({
            "name": f"log{n}", "bytes": 8_192_000 * scale, "priority": rng.randrange(5),
            "recorded_at": at, "deadline": at + rng.randrange(300 * GAP),
        })
    for n in range(1, PASSES + 1):
        window = {"station": rng.choice(names), "start": n * GAP, "end": n * GAP + 600}
        rate = 12_000 * scale
        scenario["passes"].append({**window, "bytes_per_second": rate, "uplink": n % 2 == 1})
        if rng.random() < 0.2:
            kind = rng.choice(["weather", "equipment", "link"])
            scenario["faults"].append({**window, "kind": kind})
    return scenario
