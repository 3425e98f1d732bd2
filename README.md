# unplug
Plans an order of service moves that empties one home server, so that you can unplug it without
stopping anything that you can't spare. A moving service occupies both machines, so a plan may have
to move other services aside, or park one somewhere for a while.

It asks the old Go placer (placer/) for a plan, and searches for one of its own with that placer's
device filter. It replays both step by step, and prints the better valid one, or the services that
it couldn't place. It moves and stops nothing itself.

## Running it
Building needs Go 1.23 or later and a C compiler. Keep the whole of out/ together.

    stet release -o out/unplug
    out/unplug examples/home.json attic

That prints:

    Old placer: unsafe at step 1: photos goes to desk, which would need 5,632 MB of its 4,096 MB
    Search:     5 moves, copying 10,820 MB

    To empty attic, follow the search's plan, one move at a time:
    1.  dns     attic -> desk       20 MB
    2.  wiki    desk -> attic      700 MB  temporary
    3.  photos  closet -> desk   9,000 MB
    4.  wiki    attic -> closet    700 MB
    5.  lights  attic -> closet    400 MB

A home is a JSON file like [examples/home.json](examples/home.json).

| | Fields |
|-|-|
| Each of `machines` | `name`, `memory_mb`, and any `devices` that are attached |
| Each of `services` | `name`, `memory_mb`, the `data_mb` that a move copies, any `devices` that it needs, and `on`, which lists a machine for each of its copies. One that you can spare has a `stop_cost`, and perhaps `min_copies` |

A file is refused if it has either of these slips in the name of a machine, a service or a device.
- **Spaces at the ends.** A name can't begin or end with white space, which means any of Unicode's,
  such as a no-break space. Spaces inside a name are fine.
- **Capitals.** Two machines, two services or two devices can't have names that differ only in which
  of the letters A to Z are capitals. For devices, that goes for all of the file's lists together.
  Names of different kinds may be alike, so a service `Zigbee` may need a device `zigbee`.

Otherwise names are compared exactly, on the command line and in `on` too, and printed as they were
typed. So some names that look alike are still different: those with other letters, such as `Küche`
and `KÜche`, with accents that were typed in different ways, or with an invisible character that
isn't white space, such as a zero-width space.

| Exit code | Meaning |
|-|-|
| 0 | A plan was printed. |
| 1 | There's no plan. The services that couldn't be placed are listed, with reasons. |
| 2 | The file or the arguments are wrong, or part of the program is missing. |
| 3 | The output couldn't be written. |
| 4 | The search reached its limit with no plan, though there may be one. |

## The search's limit
A home of three machines and up to 100 services usually takes a fraction of a second. The search may
reach its limit, and then it says so. An answer that doesn't mention the limit is the best there is.

These homes may reach it, with as few as 15 services:
- **Those where large services are in each other's way,** so that the cheapest layout takes a detour
  or can't be reached, and many small services could move too. Small ones that have the same memory,
  data and devices add much less to the search than ones that differ.
- **Those that only just fit, or don't,** especially with more than three machines, or with many
  services that may stop.
- **Those with hundreds of services,** if many of them have to move.

Such a home usually still gets a plan, and is told that a cheaper one may exist. In particular, if
shifting services from one machine that stays to the other makes room for direct moves, you get a
plan that stops nothing. That's for three machines with up to 600 GB each. With more machines, or
larger ones, a very tight shift could be missed.

| At the default limit | Memory, whatever the answer | Time, if it reaches the limit |
|-|-|-|
| Up to 100 services | at most 650 MB | a few seconds |
| Up to 1,000 services | at most 1.5 GB | up to about half a minute |

The most that was measured, on up to 100 machines, is about 300 MB. The times are for up to ten
machines. With dozens, and thousands of copies that may stop, it can take minutes. To let the search
go on, raise `--limit` from its default of 2000000. Its time and memory grow in proportion.

## Stopping what you can spare
If moves alone can't empty the machine, a plan may switch off copies of the services that you allow.

| Field | Meaning |
|-|-|
| `stop_cost` | How much you'd miss each copy that's stopped, as a whole number from 1 to 4,294,967,295. A service without it is never stopped. |
| `min_copies` | How many copies must keep running, from 0, the default, to the number that the service has. It's only allowed beside `stop_cost`. |

In [examples/spares.json](examples/spares.json), only desk has the disks, and dns is everywhere:

    {"name": "wiki", "memory_mb": 2048, "data_mb": 700, "stop_cost": 1, "on": ["desk"]},
    {"name": "backup", "memory_mb": 512, "data_mb": 100, "devices": ["disks"], "stop_cost": 5,
     "on": ["desk"]},
    {"name": "dns", "memory_mb": 256, "data_mb": 20, "stop_cost": 3, "min_copies": 2,
     "on": ["attic", "desk", "closet"]}

So `out/unplug examples/spares.json desk` prints:

    Old placer: couldn't place backup, dns
    Search:     2 stops, costing 8, and 1 move, copying 700 MB

    To empty desk, follow the search's plan, one step at a time:
    1.  backup  stop on desk
    2.  dns     stop on desk
    3.  wiki    desk -> attic  700 MB

The best plan has the lowest total cost of stops, then copies the least data, then has the fewest
steps. That's why wiki is moved, however little you'd miss it. Stops come before the moves unless
you give `--late-stops`, and a stopped copy never starts again. A copy on any machine may be
stopped, to make room there. The old placer stops nothing, and "can't be emptied" means not even
with the stops that you allow.

A home of three machines and 40 services that needs a third more memory than will be left usually
takes a fraction of a second. If the search says that it reached its limit, its plan may stop more
than it has to, so try a higher `--limit`.

## Keeping things on while the copying is done
`--late-stops` puts off the stops to the end of the plan, or as late as they can go. So
`out/unplug --late-stops examples/spares.json desk` prints:

    Old placer: couldn't place backup, dns
    Search:     2 stops, costing 8, and 1 move, copying 700 MB

    To empty desk, follow the search's plan, one step at a time:
    1.  wiki    desk -> attic  700 MB
    2.  backup  stop on desk
    3.  dns     stop on desk

It's the plan that you'd get without the option, with the same stops, and the same moves in the same
order. It never reorders moves to shorten a stop, so a service may be off during a long copy that
could have come first. A stop only comes before the end if a move needs its memory, or brings
another copy of its service to its machine, and then it comes just before that move. If a move
leaves room for only some copies to stay on, those with the highest `stop_cost` are tried first, and
then the file's order decides. Stops that come together are in the file's order.

## What's proved
The proofs begin once the file's JSON has been decoded, and end before the answer is printed.
Decoding, finding the machine that you named, and wording and printing the answer are only tested.
So is the search: a plan is proved to be safe, but not to be the best that there is.

**Plans.** Neither planner is trusted. Their steps are checked by the replay on every run, and it's
proved that the replay accepts stops and moves exactly when all of these hold (src/safety.stet):
- No machine exceeds its memory at any step, counting a service in transit on both machines.
- Two copies of one service never share a machine, even during a move.
- A service is never moved to a machine that lacks one of its devices.
- Only services with a `stop_cost` are stopped, and each keeps at least its `min_copies` running.
  The stops are in the file's order, and no copy is stopped twice.
- Each move takes a running copy from where it is to another machine, and at the end every copy that
  wasn't stopped is on a machine other than the one being emptied.

The rules on memory and copies also hold between one stop and the next.

If either planner's plan is valid, a valid one is chosen. If both are, it's the one with the lower
cost of stops, or at the same cost, the one that copies less. Its stops come before its moves,
unless they're put off. The table has a row for each step, in order, with that step's number,
service and machines.

**Late stops.** Putting off a valid plan's stops gives steps of which all of these hold
(src/schedule.stet):
- They're exactly the plan's stops and moves, with the moves in the same order.
- The rules on memory, copies and devices hold during each move and after each step, counting every
  copy that hasn't been stopped yet.
- Nothing is switched off before a move that it could have stayed on for: putting any one stop after
  the next move would break one of those rules.
- Stops that come together are in the file's order.

**No plan.** The listed services could be the only ones left: the search's steps are safe, and leave
exactly those on the machine. Two of the reasons are proved to rule out every plan, with or without
stops, and each is given exactly when it applies:
- **No other machine has its devices.** A copy must keep running, and needs devices that no other
  machine has all of.
- **Too few machines would be left.** The first reason doesn't apply, but more copies must keep
  running than there are other machines with the service's devices.

The third reason, that room couldn't be made, is only tested.

**Homes.** A decoded file is accepted exactly when all of these hold:
- No two machines, and no two services, share a name.
- No two names of one kind differ only in the capitals A to Z.
- Each `on` names only listed machines.
- At the start, each machine is within its memory, no two copies of a service share a machine, and
  each copy has its devices.

The home then has the file's machines and services, unchanged, and none of its names has white space
at an end. Which characters count as white space is only tested.

## What's checked on every run
The program panics, and prints no answer, if either of these fails.
- The Go filter returns exactly the machines that have a service's devices.
- The search's stops are allowed and its moves are safe, even when they don't empty the machine.

## What's only tested
- **That you're never told there's no plan when there is one,** if the only reason given is a lack
  of room. Also that no plan copies less, and that the listed services are as few as can be and
  began on the machine, unless the search says that it reached its limit. It's compared with an
  exhaustive planner on about 3,000 homes of up to seven copies in all. Half of them empty any of up
  to five machines, and may have services with several devices. It's also run on 400 homes of 10 to
  30 services that are built to have a plan, on 200 more with three machines and 40 to 80 services
  of real sizes, and on a few of up to 1,000 with known answers.
- **That you're never told to stop more than you have to,** unless the search says that it reached
  its limit. All of the above is also compared with the exhaustive planner on 3,000 small homes with
  services to spare, at seven limits each. The search is run on 800 more of 40 services that need a
  third more memory than will be left, and the whole command is checked as below on 600 small ones.
- **That many small services don't hide a plan.** 400 drawn homes that a shift would empty, and 40
  where it has to be exact to the megabyte, must get a plan with no stops, at a twentieth of the
  default limit. The exhaustive planner's answer must also be found on 2,000 small homes with alike
  services, and on about 350 with two dozen alike apps added.
- **The memory.** It's measured on the built program, on nine homes of up to 1,000 services. It's
  also capped on 120 drawn ones of up to 80 machines, at a fiftieth of the limit and of the memory.
- **That adding `stop_cost` and `min_copies` changes nothing if there was a plan already.** The
  outputs are compared on 1,500 small homes, at low limits and at the default.
- **That `--late-stops` prints those steps and changes nothing else.** The outputs with and without
  it are compared on 600 small homes, at low limits and at the default, and on 100 of 40 services.
  Which copies stay on, when only some can, is also compared with a slow model on 2,000 drawn plans.
- **The whole command, from the file to what's printed.** On 600 small drawn homes, and those 400,
  the printed steps are read back by name and followed. On the small ones, both summaries, the
  listed services and every reason are checked too, including that room couldn't be made. On 300,
  listing each device twice must change nothing.
- **The exit codes, and the sentences about the limit.** On 600 small homes, the command is run at
  each limit up to 100 that changes what the search finds, and has to say only what's true. If the
  other machines have too little memory in all, it has to say that there's no plan.
- **The old placer, and the translation to and from Go.** Its moves are compared with the rule in
  NOTES.md on 6,000 drawn homes.
- **Decoding the JSON,** including which names, amounts, costs and `min_copies` it allows, and the
  wording of refusals. Every Unicode character is tried at each end of a name, and inside one. The
  complaints about capitals are checked on 3,000 drawn files.
- That a tie in cost and data goes to the plan with fewer steps.
