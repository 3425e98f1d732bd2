# Reviews

## 2027-01-07, at ecdb297
One bug, in the use of memory. No unsafe plan, wrong answer or panic was seen.

### Bug: a home of 100 services takes 3.4 GB, and one of 300 takes 10 GB
**Input.** This prints examples/home.json with four times the memory, and with small services added
that each have a lot of data. Save it as pad.py, run `python3 pad.py 95 6 > home.json` from the
project's top, and then `tmp/main home.json attic`.

    import json, sys
    apps, on_attic = int(sys.argv[1]), int(sys.argv[2])
    home = json.load(open("examples/home.json"))
    for entry in home["machines"] + home["services"]:
        entry["memory_mb"] *= 4
    for i in range(apps):
        host = "attic" if i < on_attic else ["desk", "closet"][i % 2]
        home["services"].append({"name": f"app{i}", "memory_mb": 4, "data_mb": 12000, "on": [host]})
    print(json.dumps(home))

**The right answer** is a plan, within the memory that README.md gives. It says that even a search
that reaches the default limit takes "up to about 650 MB, or more with hundreds of services", and
gives 1.5 GB for 1,000. The example's machines have 4 GB each, and are running the household.

**What it did.** The plans are right, and don't mention the limit. But the peak memory was:

| pad.py's arguments | Services | Peak memory | Time |
|-|-|-|-|
| `35 7` | 40 | 1.4 GB | 3 s |
| `95 6` | 100 | 3.4 GB | 5 s |
| `295 5` | 300 | 10.4 GB | 15 s |

With `--limit 100000`, each gets a plan with the same totals at once, in 13 MB, and the sentence
about the limit. A like home of 1,000 services passed 11 GB in 13 seconds, and I ended it. This is
rare in drawn homes: of about 55,000 larger ones, the worst took 1.1 GB, with five machines and 40
services.

### For the owner to decide
These all follow the rules as they're written, but could hurt a user.
1. **A name with an invisible character still misleads,** as README.md warns. With machines `"desk"`
   and `"desk\u200b"`, and dns on the second, it prints "Nothing runs on desk. It can be unplugged
   now." With services `"dns"` on attic and `"dns\u200b"` on desk, it moves dns to desk. Should such
   a file be refused, as it is for a space at the end?
2. **With `--late-stops`, a service can still be off for a long copy that didn't need its room.**
   attic and desk have 1,000 MB each. attic runs photos (100 MB, with 180,000 MB of data) and db
   (800 MB, with 10 MB of data), and desk runs media (500 MB, `stop_cost` 8). The plan stops media,
   moves db, and then moves photos. With photos first, media would be off only for db's 10 MB. The
   ticket fixes the order of the moves, but should the search prefer such an order?
3. **With `--late-stops`, the costliest copy stays on, even if more is lost that way.** This is the
   open question in NOTES.md. Both machines have 700 MB, and attic runs two services of 350 MB. desk
   runs a (350 MB, cost 5), and b and c (175 MB and cost 4 each). b and c stop for the first move,
   which costs 8, though stopping a would do, and costs 5.
4. **The search can give up on three machines when there's a plan.** It says so, with exit code 4.
   That happened on 2 of about 33,000 homes that were built to have one. One, of 100 services, got
   its plan at ten times the limit. The other, of 50, still didn't.

### What I tried
- 12,000 drawn homes of up to four machines and nine copies, against an exhaustive planner of my
  own, at the default limit and a low one. I followed the printed steps, and checked the cost, the
  data, the number of steps or of services left, and that removing the stop fields changes no plan.
- `--late-stops` on each of those plans that had stops, and on thousands of larger ones: the same
  steps, safe throughout, in the file's order, and no stop that could wait for the next move.
- About 55,000 homes of 10 to 1,000 services, for time, memory and safe steps. They included homes
  that were built backward from a plan, small hard ones with known answers among many tiny
  services, and homes of 40 that lack memory, with equal, huge or proportional costs.
- Files that are empty, cut short, doubled, deeply nested, in UTF-16, or have a byte order mark or
  a repeated key. Odd numbers and limits, names with emoji, joiners or a leading dash, a pipe as the
  file, and the program reached through a link.

## 2027-01-07, second review, at 75a3cb7
One more bug: a small home with a simple plan gets none. No unsafe plan, false "can't be emptied" or
panic was seen. The code hasn't changed since the review above, so its bug is still open.

### Bug: a home of 19 services gets no plan, though nine direct moves would do
**Input.** Save this as apps.py, run `python3 apps.py 16 > home.json`, and then
`tmp/main home.json attic`.

    import json, sys
    machines = [("attic", 4096), ("desk", 8192), ("closet", 8192)]
    services = [("media", 3584, 500, "attic"), ("wiki", 3584, 700, "desk"),
                ("db", 5120, 2000, "closet")]
    services += [(f"app{i}", 128, 1000, "desk") for i in range(int(sys.argv[1]))]
    print(json.dumps({
        "machines": [{"name": n, "memory_mb": m} for n, m in machines],
        "services": [{"name": n, "memory_mb": m, "data_mb": d, "on": [h]}
                     for n, m, d, h in services],
    }))

**The right answer** is a plan. Move any eight apps from desk to closet, and then media to desk,
which copies 8,500 MB. I replayed those steps, and they're safe. No move is temporary, there are no
devices or second copies, and closet still has 2,048 MB free at the end.

**What it did.** It exited with 4, and after the summaries it printed:

    The search reached its limit, so a plan may still exist. Couldn't place:
    media  the search stopped before it found room for its 3,584 MB

That's true, and README.md warns that a tight home may reach the limit. I count it as a bug because
this is the spec's main job, on a home that can be solved by eye, and because raising the limit, as
README.md advises, didn't help:

| Apps | Moves that would do | Default limit | `--limit 20000000` | `--limit 60000000` |
|-|-|-|-|-|
| 13 | 6 | a plan | not tried | not tried |
| 14 | 7 | no plan | a plan, in 3 s | not tried |
| 16 | 9 | no plan | no plan, in 18 s and 1 GB | no plan, in 67 s and 2.6 GB |
| 20 | 13 | no plan | no plan, in 8 s and 1.2 GB | no plan, in 33 s and 3.3 GB |

- With 16 apps and a `stop_cost` of 8 on media, it exits with 0 and says to switch media off, though
  nothing needs to stop. It does add the sentence about the limit.
- With 16 apps and db's `data_mb` raised to 20000, it prints the nine moves in 0.01 s. db doesn't
  move in that plan.
- I drew 1,000 homes with three machines of 4 or 8 GB, a large service on each, and 12 to 27 small
  ones. Each had a plan of this kind. Five got no plan, and 23 more got one but reached the limit.

### For the owner to decide
1. **A list that "may be too long" can be several times too long.** One drawn home of 60 services
   that can't be emptied listed 3. With an empty fourth machine of 512 MB added, it listed 15, with
   that warning. Someone who borrows a machine would seem to have made things worse. With such a
   machine, 80 of 20,000 homes got the warning, and without it 6. Is the warning enough?

### What I tried
Most of this used the release build. The bug's recipe and table are from tmp/main.
- 20,000 drawn homes of 9 to 14 copies on two to six machines, at five limits each, against an
  exhaustive planner of my own that may stop a copy between moves. Half used `--late-stops`. Every
  answer that didn't mention the limit was the best. I also checked each step, the "temporary"
  marks, the reasons and the old placer's summary.
- 20,000 three-machine homes of 18 to 60 copies, each run again in another order, with more memory,
  with every service allowed to stop, and with a fourth machine. No settled answer got worse, and
  order changed no settled total.
- Homes built by hand with up to 40 machines, a copy on every machine, the largest amounts, and up
  to 20,000 services. In a roomy one of 3,000, the search reached its limit, and the old placer's
  plan was printed.
- The Go library missing or cut short: it says so and prints no plan, with exit code 2, which
  README.md gives only for the file and the arguments.
- A full or closed output, a closed input, an empty environment, a program folder with a space in
  its name, a link or a folder as the file, the largest limit with stops, and 60 runs at once.
