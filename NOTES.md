# Notes

## Rules that must always hold
1. No machine exceeds its memory at any printed step. A service in transit counts on both machines,
   and a copy that's to be stopped counts until the step that stops it.
2. Two running copies of one service never share a machine at any printed step, even during a move.
3. A service tied to a device is never moved to a machine without it.
4. No plan stops a service that has no `stop_cost`, or leaves one with fewer running copies than
   its `min_copies`. A stopped copy never moves or starts again.
5. After a printed plan, the machine is empty, and every copy that isn't shown as stopped is running
   on a machine that stays.
6. Of the two plans, the one that's printed is valid, and no valid one has a lower cost of stops, or
   the same cost and less data to copy.
7. The printed steps are exactly the chosen plan's, with its services and machines, in its order.
   Only `--late-stops` changes that order, and only by putting off stops.
8. With `--late-stops`, nothing is switched off before a move that it could have stayed on for.
   That is, putting any one stop after the next move would break rule 1 or 2.
9. An answer that doesn't mention the limit is the best that there is. So it never tells me to stop
   anything when a plan with a lower cost of stops, or with none, exists.
10. I'm never told that there's no plan when there is one, even one that needs stops that I allow.
11. If no plan is printed, the listed services could be the only ones left, given the stops that I
    allow, and each reason is true.
12. If a file gets a plan without `stop_cost` and `min_copies`, adding them changes nothing in the
    output, at any limit.
13. I never get an answer about a home in which a name has white space at an end, or two names of
    one kind differ only in the capitals A to Z. Any other well-formed home that keeps rules 1 to 3
    at the start is accepted, with its names unchanged.
14. At the default limit, in a home of three machines of up to 600 GB each, if shifting small
    services from one staying machine to the other makes room for direct moves, I get a plan, and am
    not told to stop anything for it.
15. At the default limit, with up to 100 machines and some thousands of copies, a home of up to 100
    services takes at most 650 MB to plan, and one of up to 1,000 at most 1.5 GB, whatever the
    answer.

## Other rules
**Homes**
- A service's memory, data and devices are the same for each of its copies. Any number of services
  can share a device, and a machine that lists a device's name counts as having it.
- No amount is below 0 or above 4,294,967,295 MB.
- `null` is refused as a `stop_cost` or a `min_copies`, and so is a `min_copies` of 0 by itself.

**Plans**
- If both plans tie in the cost of stops, in data and in steps, the search's wins.
- If the old placer's plan is valid, the search tries no stops, since they couldn't beat it.

**When there's no plan**
- The services that are listed began on the machine, and are a smallest set that would have to stay
  there despite the allowed stops. Another set of that size may do as well. A copy that would stay
  counts as running, toward its `min_copies`.
- A service whose copies may all stop is never in that list, whatever the limit.
- If the other machines have less memory between them than the copies that must keep running need,
  the answer is that there's no plan, whatever the limit.
- A service's reason is the first of these that applies: no other machine has all its devices, fewer
  of those are left than it has copies that must keep running, or room couldn't be made. If the
  search reached its limit, the last only says that it stopped before it found room.
- A reason names each device once, in the order in which the service first lists them.

**The old placer**
- It lays out every service afresh on the machines that stay, and lists the differences as moves.
- It takes the services largest first, and gives each copy the emptiest machine that has its devices
  and room for it, and wasn't given another copy. The emptiest has the most megabytes that it hasn't
  given out yet. Ties go to the service or machine that's listed first.
- If it can't place every copy of a service, it names the service and places none. Otherwise a copy
  that's already on a chosen machine stays, and the rest, in the order of `on`, go to the other
  chosen machines, emptiest first.
