# unplug
unplug plans an order of service moves that empties one home server, so that you can unplug it
without stopping anything that you can't spare. A moving service occupies both machines, so a plan
may have to move other services aside, or park one somewhere for a while. The program only prints
the plan. It moves and stops nothing itself.

## Emptying a machine
To build the program, you need Stet, Go 1.23 or later and a C compiler. This command puts it in
out/, along with files that it needs, so keep that folder together.

    stet release -o out/unplug

Describe your home in a JSON file. This one is [examples/home.json](examples/home.json):

```json
{
  "machines": [
    {"name": "attic", "memory_mb": 4096, "devices": ["zigbee"]},
    {"name": "desk", "memory_mb": 4096, "devices": ["disks"]},
    {"name": "closet", "memory_mb": 4096, "devices": ["zigbee"]}
  ],
  "services": [
    {"name": "lights", "memory_mb": 1536, "data_mb": 400, "devices": ["zigbee"], "on": ["attic"]},
    {"name": "dns", "memory_mb": 256, "data_mb": 20, "on": ["attic", "closet"]},
    {"name": "photos", "memory_mb": 3072, "data_mb": 9000, "on": ["closet"]},
    {"name": "wiki", "memory_mb": 2048, "data_mb": 700, "on": ["desk"]},
    {"name": "backup", "memory_mb": 512, "data_mb": 100, "devices": ["disks"], "on": ["desk"]}
  ]
}
```

A home may have any number of machines. Each has its memory, and any `devices` that are attached to
it. Each service has the memory that it uses, the data that a move copies, and any `devices` that it
needs. Its `on` lists a machine for each of its copies. Amounts are whole megabytes.

Then give the program the file, and the machine that you want to empty:

    out/unplug examples/home.json attic

That prints:

    Old placer: unsafe at step 1: photos goes to desk, which would need 5,632 MB of its 4,096 MB
    Search:     5 moves, copying 10,820 MB

    To empty attic, follow the search's plan, one move at a time:
    1.  dns     attic -> desk       20 MB
    2.  wiki    desk -> attic      700 MB  temporary
    3.  photos  closet -> desk   9,000 MB
    4.  wiki    attic -> closet    700 MB
    5.  lights  attic -> closet    400 MB

The first two lines compare two planners. The old placer, which is the Go code in placer/, ignores
the room that a move needs. The search allows for it. The program replays both plans step by step,
and prints the valid one that copies less, or has fewer steps if they tie. Let each move finish
before you begin the next. A move is marked as temporary if that copy will move again.

If the machine can't be emptied, the program prints no steps. It lists the services that it couldn't
place, each with a reason.

| Exit code | Meaning |
|-|-|
| 0 | A plan was printed. |
| 1 | There's no plan. |
| 2 | The file or the arguments are wrong, or part of the program is missing. |
| 3 | The output couldn't be written. |
| 4 | The search reached its limit with no plan, though there may be one. |

## Stopping what you can spare
If moves alone can't empty the machine, a plan may switch off copies of the services that you allow.
You allow that by giving a service these fields.

| Field | Meaning |
|-|-|
| `stop_cost` | This is how much you'd miss each copy that's stopped, as a whole number from 1 to 4,294,967,295. A service without it is never stopped. |
| `min_copies` | This is how many copies must keep running, from 0, the default, to the number that the service has. It's only allowed beside `stop_cost`. |

In [examples/spares.json](examples/spares.json), only desk has the disks, and dns is everywhere:

    {"name": "wiki", "memory_mb": 2048, "data_mb": 700, "stop_cost": 1, "on": ["desk"]},
    {"name": "backup", "memory_mb": 512, "data_mb": 100, "devices": ["disks"], "stop_cost": 5,
     "on": ["desk"]},
    {"name": "dns", "memory_mb": 256, "data_mb": 20, "stop_cost": 3, "min_copies": 2,
     "on": ["attic", "desk", "closet"]}

So `out/unplug examples/spares.json desk` prints:

    Old placer: couldn't place backup, dns
    Search:     2 stops, costing 8, and 1 move, copying 700 MB

    To empty desk, follow the search's plan, one step at a time:
    1.  backup  stop on desk
    2.  dns     stop on desk
    3.  wiki    desk -> attic  700 MB

The best plan has the lowest total cost of stops, then copies the least data, then has the fewest
steps. That's why wiki is moved, however little you'd miss it. A copy on any machine may be stopped,
to make room there, and it never starts again. The old placer stops nothing, and "can't be emptied"
means not even with the stops that you allow.

### Keeping things on while the copying is done
Stops come before the moves, unless you give `--late-stops`. Then the example's steps are:

    1.  wiki    desk -> attic  700 MB
    2.  backup  stop on desk
    3.  dns     stop on desk

You get the same stops, and the same moves in the same order, so a service may still be off during a
long copy that could have come first. A stop only comes before the end if a move needs its memory,
or brings another copy of its service to its machine, and then it comes just before that move. If a
move leaves room for only some copies, they're taken in turn, by highest `stop_cost` and then in the
file's order, and each stays on if it still can. Stops that come together are in the file's order.

## If your file is refused
The program says what's wrong. It refuses a file with a field that it doesn't know, and a home that
already has an overfull machine, two copies of a service together, or a service without its device.
It also refuses these two slips in the name of a machine, a service or a device.
- A name can't begin or end with any of Unicode's white space, such as a no-break space. Spaces
  inside a name are fine.
- Two machines, two services or two devices anywhere in the file can't have names that differ only
  in which of the letters A to Z are capitals. A service `Zigbee` may still need a device `zigbee`.

Otherwise names are compared exactly, on the command line too, and printed as they were typed. So
some names that look alike are still different, such as `Küche` and `KÜche`, or two that differ in
how an accent was typed, or by a zero-width space.

## If the search reaches its limit
A home of three machines and up to 100 services usually takes a fraction of a second. A hard one may
reach the search's limit, and then the answer says so. It usually still has a plan, but that may
copy or stop more than it has to. To let the search go on, raise `--limit` from its default
of 2000000. Its time and memory grow in proportion.

A home can be hard with as few as 15 services. That happens if large services are in each other's
way while many different small ones could move too, if the services only just fit or don't, or if
hundreds of them have to move.

| At the default limit | Memory, whatever the answer | Time, if it reaches the limit |
|-|-|-|
| Up to 100 services | at most 650 MB | a few seconds |
| Up to 1,000 services | at most 1.5 GB | up to about half a minute |

The memory is for up to 100 machines and some thousands of copies. The times are for up to ten
machines, and with dozens it can take minutes.

## What you can rely on
**It's proved that a plan is safe.** Neither planner is trusted. Their steps are checked by the
replay on every run, and the replay is proved to accept a plan exactly when all of these hold:
- No machine exceeds its memory at any step, counting a service in transit on both machines.
- Two copies of one service never share a machine, even during a move.
- A service is never moved to a machine that lacks one of its devices.
- Only services with a `stop_cost` are stopped, and each keeps at least its `min_copies` running.
  The stops are in the file's order, and no copy is stopped twice.
- Each move takes a running copy from where it is to another machine, and every copy that wasn't
  stopped ends on a machine that stays.

**These are proved too:**
- If either plan is valid, a valid one is chosen. If both are, it's the one with the lower cost of
  stops, or at the same cost, the one that copies less. Its table has a row for each step, in order,
  with that step's service and machines.
- Putting off the stops keeps the same stops and the same order of moves, and every step is still
  safe. Nothing is switched off before a move that it could have stayed on for.
- If there's no plan, some safe steps would leave just the listed services on the machine. The
  reasons about devices and about too few machines are given exactly when they apply, and each rules
  out every plan.
- Once its JSON is decoded, a file is accepted exactly when no machine or service is named twice, no
  names of one kind differ only in the capitals A to Z, each `on` names listed machines, and the
  home keeps the rules on memory, copies and devices. The home is then just what the file describes.

**Two things are checked on every run.** The Go code has to return exactly the machines that have a
service's devices, and the search's steps have to be safe even if they don't empty the machine.
Otherwise the program panics, and prints no answer.

**The rest is only tested:**
- An answer that doesn't mention the limit is the best there is, and you're never wrongly told that
  there's no plan for lack of room. The search is compared with an exhaustive planner on small
  homes, and run on larger ones that are built to have a plan.
- If shifting services from one machine that stays to the other makes room for direct moves, you get
  a plan that stops nothing. That's for the default limit, and three machines of up to 600 GB each.
- The program stays within the memory in the table above.
- The old placer follows its rule in [NOTES.md](NOTES.md), ties are broken as described, and the
  costliest copies are the ones that `--late-stops` keeps on.
- The JSON and the command line are read correctly, and the answer has the right words and exit
  code.
