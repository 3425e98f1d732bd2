# Reviews

## 2027-01-07, at ecdb297
One bug, in the use of memory. No unsafe plan, wrong answer or panic was seen.

### Bug: a home of 100 services takes 3.4 GB, and one of 300 takes 10 GB
**Input.** This prints examples/home.json with four times the memory, and with small services added
that each have a lot of data. Save it as pad.py, run `python3 pad.py 95 6 > home.json` from the
project's top, and then `tmp/main home.json attic`.

    import json, sys
    apps, on_attic = int(sys.argv[1]), int(sys.argv[2])
    home = json.load(open("examples/home.json"))
    for entry in home["machines"] + home["services"]:
        entry["memory_mb"] *= 4
    for i in range(apps):
        host = "attic" if i < on_attic else ["desk", "closet"][i % 2]
        home["services"].append({"name": f"app{i}", "memory_mb": 4, "data_mb": 12000, "on": [host]})
    print(json.dumps(home))

**The right answer** is a plan, within the memory that README.md gives. It says that even a search
that reaches the default limit takes "up to about 650 MB, or more with hundreds of services", and
gives 1.5 GB for 1,000. The example's machines have 4 GB each, and are running the household.

**What it did.** The plans are right, and don't mention the limit. But the peak memory was:

| pad.py's arguments | Services | Peak memory | Time |
|-|-|-|-|
| `35 7` | 40 | 1.4 GB | 3 s |
| `95 6` | 100 | 3.4 GB | 5 s |
| `295 5` | 300 | 10.4 GB | 15 s |

With `--limit 100000`, each gets a plan with the same totals at once, in 13 MB, and the sentence
about the limit. A like home of 1,000 services passed 11 GB in 13 seconds, and I ended it. This is
rare in drawn homes: of about 55,000 larger ones, the worst took 1.1 GB, with five machines and 40
services.

### For the owner to decide
These all follow the rules as they're written, but could hurt a user.
1. **A name with an invisible character still misleads,** as README.md warns. With machines `"desk"`
   and `"desk\u200b"`, and dns on the second, it prints "Nothing runs on desk. It can be unplugged
   now." With services `"dns"` on attic and `"dns\u200b"` on desk, it moves dns to desk. Should such
   a file be refused, as it is for a space at the end?
2. **With `--late-stops`, a service can still be off for a long copy that didn't need its room.**
   attic and desk have 1,000 MB each. attic runs photos (100 MB, with 180,000 MB of data) and db
   (800 MB, with 10 MB of data), and desk runs media (500 MB, `stop_cost` 8). The plan stops media,
   moves db, and then moves photos. With photos first, media would be off only for db's 10 MB. The
   ticket fixes the order of the moves, but should the search prefer such an order?
3. **With `--late-stops`, the costliest copy stays on, even if more is lost that way.** This is the
   open question in NOTES.md. Both machines have 700 MB, and attic runs two services of 350 MB. desk
   runs a (350 MB, cost 5), and b and c (175 MB and cost 4 each). b and c stop for the first move,
   which costs 8, though stopping a would do, and costs 5.
4. **The search can give up on three machines when there's a plan.** It says so, with exit code 4.
   That happened on 2 of about 33,000 homes that were built to have one. One, of 100 services, got
   its plan at ten times the limit. The other, of 50, still didn't.

### What I tried
- 12,000 drawn homes of up to four machines and nine copies, against an exhaustive planner of my
  own, at the default limit and a low one. I followed the printed steps, and checked the cost, the
  data, the number of steps or of services left, and that removing the stop fields changes no plan.
- `--late-stops` on each of those plans that had stops, and on thousands of larger ones: the same
  steps, safe throughout, in the file's order, and no stop that could wait for the next move.
- About 55,000 homes of 10 to 1,000 services, for time, memory and safe steps. They included homes
  that were built backward from a plan, small hard ones with known answers among many tiny
  services, and homes of 40 that lack memory, with equal, huge or proportional costs.
- Files that are empty, cut short, doubled, deeply nested, in UTF-16, or have a byte order mark or
  a repeated key. Odd numbers and limits, names with emoji, joiners or a leading dash, a pipe as the
  file, and the program reached through a link.
