# unplug
Plans an order of service moves that empties one home server, so that you can unplug it without
stopping anything. A moving service occupies both machines, so a plan may have to move other
services aside, or park one somewhere for a while.

It asks the old Go placer (placer/) for a plan, and searches for one of its own with that placer's
device filter. It replays both step by step, and prints the valid one that copies less data, or the
services that it couldn't place. It moves nothing itself.

## Running it
Building needs Go 1.23 or later and a C compiler. Keep the whole of out/ together.

    stet release -o out/unplug
    out/unplug examples/home.json attic

That prints:

    Old placer: unsafe at step 1: photos goes to desk, which would need 5,632 MB of its 4,096 MB
    Search:     5 moves, copying 10,820 MB

    To empty attic, follow the search's plan, one move at a time:
    1.  dns     attic -> desk       20 MB
    2.  wiki    desk -> attic      700 MB  temporary
    3.  photos  closet -> desk   9,000 MB
    4.  wiki    attic -> closet    700 MB
    5.  lights  attic -> closet    400 MB

A home is a JSON file like [examples/home.json](examples/home.json).

| | Fields |
|-|-|
| Each of `machines` | `name`, `memory_mb`, and any `devices` that are attached |
| Each of `services` | `name`, `memory_mb`, the `data_mb` that a move copies, any `devices` that it needs, and `on`, which lists a machine for each of its copies |

| Exit code | Meaning |
|-|-|
| 0 | A plan was printed. |
| 1 | There's no plan. The services that couldn't be placed are listed, with reasons. |
| 2 | The file or the arguments are wrong. |
| 3 | The output couldn't be written. |
| 4 | The search reached its limit with no plan, though there may be one. |

A home of up to 60 services usually takes a fraction of a second. In a very tight or much larger
one, the search may reach its limit after a few seconds and about 500 MB, and then it says so. To
let it go on, raise `--limit` from its default of 2000000. Its memory grows in proportion.

## What's proved
Neither planner is trusted. Their moves are checked by the replay on every run, and it's proved that
the replay accepts a list of moves exactly when all of these hold (src/safety.stet):
- No machine exceeds its memory at any step, counting a service in transit on both machines.
- Two copies of one service never share a machine, even during a move.
- A service is never moved to a machine that lacks one of its devices.
- Each move takes a service from where it is to another machine, and at the end every service is on
  a machine other than the one being emptied.

It's also proved that a plan is chosen whenever either planner's is valid, that the chosen one is
valid, and that neither planner had a valid plan that copies less data.

## What's only tested
- That the search finds a plan whenever there is one, that no plan copies less, and that it lists as
  few services as it can, unless it says that it reached its limit. It's compared with an exhaustive
  planner on about 1,500 small homes, and run on a few of up to 1,000 services with known answers.
- The Go placer, reading the file, passing the home and the plans between these parts, and printing.
