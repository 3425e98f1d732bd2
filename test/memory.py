#!/usr/bin/env python3
# Measures the peak memory of the built program, $PROGRAM, at the default limit.
import json
import os
import pathlib
import subprocess
import sys

EXAMPLE = pathlib.Path(__file__).resolve().parent.parent / "examples" / "home.json"


def padded_example(apps, on_attic, size):
    """Returns the first example with four times the memory, and apps that have a lot of data."""
    home = json.loads(EXAMPLE.read_text())
    for entry in home["machines"] + home["services"]:
        entry["memory_mb"] *= 4
    for number in range(apps):
        host = "attic" if number < on_attic else ["desk", "closet"][number % 2]
        memory_mb, data_mb = size(number)
        home["services"].append(
            {"name": f"app{number}", "memory_mb": memory_mb, "data_mb": data_mb, "on": [host]}
        )
    return home


def tight_home(machines, apps):
    """Returns a home whose apps only just fit, and whose three large services block each other."""
    names = ["attic"] + [f"spare{number}" for number in range(1, machines)]
    memory_mb = dict.fromkeys(names, 0)
    services = []
    for number in range(apps):
        host = names[0 if number % 3 == 0 else 1 + number % (machines - 1)]
        size_mb = 32 + number * number % 169
        services.append(
            {"name": f"app{number}", "memory_mb": size_mb, "data_mb": number, "on": [host]}
        )
        memory_mb[host] += size_mb
    share_mb = memory_mb["attic"] // (machines - 1) + 1
    for name in names[1:]:
        memory_mb[name] += share_mb
    for name, host, needs, has in zip("xyz", names, [2, 4, 3], [4, 5, 4]):
        services.append({"name": name, "memory_mb": needs << 20, "data_mb": 500, "on": [host]})
        memory_mb[host] += has << 20
    services[-3]["devices"] = ["zigbee"]
    return {
        "machines": [
            {"name": name, "memory_mb": memory_mb[name], "devices": ["zigbee"] if at < 2 else []}
            for at, name in enumerate(names)
        ],
        "services": services,
    }


def plan(home):
    """Returns what's printed for emptying attic, if it takes no more than README.md allows."""
    pathlib.Path("home.json").write_text(json.dumps(home))
    command = [os.environ["PROGRAM"], "home.json", "attic"]
    child = subprocess.Popen(command, stdout=subprocess.PIPE, text=True)
    output = child.stdout.read()
    peak_mb = os.wait4(child.pid, 0)[2].ru_maxrss * (1 if sys.platform == "darwin" else 1024) / 1e6
    services = len(home["services"])
    if peak_mb > (650 if services <= 100 else 1500):
        sys.exit(f"{services} services took {peak_mb:.0f} MB:\n{output}")
    return output


def expect_search(home, summary):
    output = plan(home)
    if f"Search:     {summary}\n" not in output or "its limit" in output:
        sys.exit(f"expected '{summary}', but got:\n{output}")


for apps, on_attic, data_mb in [(35, 7, 94_820), (95, 6, 82_820), (295, 5, 70_820)]:
    summary = f"{on_attic + 5} moves, copying {data_mb:,} MB"
    expect_search(padded_example(apps, on_attic, lambda _: (4, 12_000)), summary)

    # Here no two apps are alike, but those on attic have as much data as before.
    differing = lambda number: (1 + number % 7, 12_000 + (number if number >= on_attic else 0))
    expect_search(padded_example(apps, on_attic, differing), summary)

# These use up the whole limit.
for machines, apps in [(3, 97), (3, 997), (60, 97)]:
    output = plan(tight_home(machines, apps))
    if "its limit" not in output:
        sys.exit(f"expected the search to reach its limit, but got:\n{output}")
