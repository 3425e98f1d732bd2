# unplug
Plans an order of service moves that empties one home server, so that you can unplug it without
stopping anything. A moving service occupies both machines, so a plan may have to move other
services aside, or park one somewhere for a while.

It asks the old Go placer (placer/) for a plan, and searches for one of its own with that placer's
device filter. It replays both step by step, and prints the valid one that copies less data, or the
services that it couldn't place. It moves nothing itself.

## Running it
Building needs Go 1.23 or later and a C compiler. Keep the whole of out/ together.

    stet release -o out/unplug
    out/unplug examples/home.json attic

That prints:

    Old placer: unsafe at step 1: photos goes to desk, which would need 5,632 MB of its 4,096 MB
    Search:     5 moves, copying 10,820 MB

    To empty attic, follow the search's plan, one move at a time:
    1.  dns     attic -> desk       20 MB
    2.  wiki    desk -> attic      700 MB  temporary
    3.  photos  closet -> desk   9,000 MB
    4.  wiki    attic -> closet    700 MB
    5.  lights  attic -> closet    400 MB

A home is a JSON file like [examples/home.json](examples/home.json).

| | Fields |
|-|-|
| Each of `machines` | `name`, `memory_mb`, and any `devices` that are attached |
| Each of `services` | `name`, `memory_mb`, the `data_mb` that a move copies, any `devices` that it needs, and `on`, which lists a machine for each of its copies |

A file is refused if it has either of these slips in the name of a machine, a service or a device.
- **Spaces at the ends.** A name can't begin or end with white space, which means any of Unicode's,
  such as a no-break space. Spaces inside a name are fine.
- **Capitals.** Two machines, two services or two devices can't have names that differ only in which
  of the letters A to Z are capitals. For devices, that goes for all of the file's lists together.
  Names of different kinds may be alike, so a service `Zigbee` may need a device `zigbee`.

Otherwise names are compared exactly, on the command line and in `on` too, and printed as they were
typed. So some names that look alike are still different: those with other letters, such as `Küche`
and `KÜche`, with accents that were typed in different ways, or with an invisible character that
isn't white space, such as a zero-width space.

| Exit code | Meaning |
|-|-|
| 0 | A plan was printed. |
| 1 | There's no plan. The services that couldn't be placed are listed, with reasons. |
| 2 | The file or the arguments are wrong. |
| 3 | The output couldn't be written. |
| 4 | The search reached its limit with no plan, though there may be one. |

A home of three machines and up to 100 services usually takes a fraction of a second. The search may
reach its limit in one with more machines, or in a tight one of as few as 15 services, and then it
says so. That takes a few seconds and up to about 650 MB, or more with hundreds of services: one
home of 1,000 took 12 seconds and 1.5 GB. To let it go on, raise `--limit` from its default of
2000000. Its memory grows in proportion.

## What's proved
**Plans.** Neither planner is trusted. Their moves are checked by the replay on every run, and it's
proved that the replay accepts a list of moves exactly when all of these hold (src/safety.stet):
- No machine exceeds its memory at any step, counting a service in transit on both machines.
- Two copies of one service never share a machine, even during a move.
- A service is never moved to a machine that lacks one of its devices.
- Each move takes a service from where it is to another machine, and at the end every service is on
  a machine other than the one being emptied.

A plan is chosen whenever either planner's is valid, the chosen one is valid, and neither planner
had a valid plan that copies less data. The table of a plan has a row for each move, in order, with
that move's number, service and two machines. The proof stops at those cells, before they're laid
out and printed. Finding the machine that you named is only tested.

**No plan.** The services that the replay finds left behind are exactly those that the search's
moves leave on the machine, and those moves are safe. So they could be the only ones left.

The reason that no other machine has a service's devices is chosen exactly when it needs some and
that's so. Otherwise the reason that too few machines would be left is chosen exactly when it has
more copies than there are other machines with its devices. Either one rules out every plan. These
proofs stop before the list and its reasons are put into words.

**Homes.** Once its JSON has been decoded, a file is accepted exactly when no two machines or
services share a name, no two names of one kind differ only in the capitals A to Z, each `on` names
listed machines, and the services start within memory, apart from their copies and with their
devices. The home then has the file's machines and services, unchanged, and none of its names has
white space at an end. Which characters count as white space is only tested.

## What's checked on every run
The program panics, and prints no answer, if either of these fails.
- The Go filter returns exactly the machines that have a service's devices.
- The search's moves are safe, even when they don't empty the machine.

## What's only tested
- **That you're never told there's no plan when there is one,** unless one of the two reasons above
  is given. Also that no plan copies less, and that the listed services are as few as can be and
  began on the machine, unless the search says that it reached its limit. It's compared with an
  exhaustive planner on about 3,000 homes of up to seven copies in all. Half of them empty any of up
  to five machines, and may have services with several devices. It's also run on 400 homes of 10 to
  30 services that are built to have a plan, on 200 more with three machines and 40 to 80 services
  of real sizes, and on a few of up to 1,000 with known answers.
- **The whole command, from the file to what's printed.** On 600 small drawn homes, and those 400,
  the printed steps are read back by name and followed. On the small ones, both summaries, the
  listed services and every reason are checked too, including that room couldn't be made.
- **The exit codes, and the sentences about the limit.** On 600 small homes, the command is run at
  each limit up to 100 that changes what the search finds, and has to say only what's true. If the
  other machines have too little memory in all, it has to say that there's no plan.
- **The old placer, and the translation to and from Go.** Its moves are compared with the rule in
  NOTES.md on 6,000 drawn homes.
- **Decoding the JSON,** including which names and amounts it allows, and the wording of refusals.
  Every Unicode character is tried at each end of a name, and inside one. The complaints about
  capitals are checked on 3,000 drawn files.
- That a tie in data goes to the plan with fewer moves.
