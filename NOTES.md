# Notes

## Open questions about the spec
- Does rule 17 cover homes of more than three machines? It speaks of two that stay. With more, each
  is tried as the one to shift from, but that's bin packing, so a very tight fit could be missed
  within the limit. So could one on machines of over 600 GB. The output then says that it reached
  its limit.
- Does rule 19 count services or copies? For now it's taken to cover up to 100 machines and some
  thousands of copies. The home itself takes memory that no limit bounds.

## Rules that must always hold
1. No machine exceeds its memory at any step, counting a service in transit on both machines.
2. Two copies of one service never share a machine, even during a move.
3. A service tied to a device is never moved to a machine without it.
4. After a printed plan, the machine is empty, and every copy that isn't shown as stopped is running
   on a machine that stays.
5. Of the two plans, the one that's printed is valid, and no valid one has a lower cost of stops, or
   the same cost and less data to copy.
6. I'm never told that there's no plan when there is one, even one that needs stops that I allow.
7. The printed steps are the chosen plan's, with its services and machines, in its order.
   Only `--late-stops` changes that order, and only by putting off stops.
8. If no plan is printed, the listed services could be the only ones left, given the stops that I
   allow, and each reason is true.
9. I never get an answer about a home in which a name has white space at an end, or two names of
   one kind differ only in the capitals A to Z.
10. Any other well-formed home that keeps rules 1 to 3 at the start is accepted, with its names
    unchanged.
11. No plan stops a service that has no `stop_cost`, or leaves one with fewer running copies than
    its `min_copies`. A stopped copy never moves or starts again.
12. I'm never told to stop anything when a plan with a lower cost of stops, or with none, exists,
    unless the output says that the search reached its limit.
13. Rules 1 to 3 hold at every printed step of a plan with stops, with `--late-stops` too. A copy
    takes up its memory and its machine until the step that stops it.
14. If a file gets a plan without `stop_cost` and `min_copies`, adding them changes nothing in the
    output, at any limit.
15. With `--late-stops`, I'm shown exactly the stops and moves that I'd be shown without it, with
    the moves in the same order.
16. With `--late-stops`, nothing is switched off before a move that it could have stayed on for.
    That is, putting any one stop after the next move would break rule 1 or 2.
17. At the default limit, if shifting small services from one staying machine to the other makes
    room for direct moves, I get a plan, and am not told to stop anything for it.
18. An answer that doesn't mention the limit is the best that there is.
19. At the default limit, a home of up to 100 services takes at most 650 MB to plan, and one of up
    to 1,000 at most 1.5 GB, whatever the answer.

## Other rules
- A home may have any number of machines, and not only three.
- A service's memory, data and devices are the same for each of its copies. Any number of services
  can share a device, and a machine that lists a device's name counts as having it.
- A home that already breaks a rule, or has a field that isn't known, is refused.
- Amounts are whole megabytes, from 0 to 4,294,967,295.
- `null` is refused as a `stop_cost` or a `min_copies`, and so is a `min_copies` of 0 by itself.
- Moves don't overlap. Each one finishes before the next begins.
- The search has a limit, which `--limit` raises. If that left anything unsettled, the output says
  so.
- If both plans tie in the cost of stops and in data, the one with fewer steps wins, and after that
  the search's.
- If the old placer's plan is valid, the search tries no stops, since they couldn't beat it.
- If the machine can't be emptied, no steps are printed. The services that are listed are a smallest
  set that would have to stay on it despite the allowed stops, and began there. Another set of that
  size may do as well. A copy that would stay counts as running, toward its `min_copies`.
- A service whose copies may all stop is never in that list, whatever the limit.
- If the other machines have less memory between them than the copies that must keep running need,
  the answer is that there's no plan, whatever the limit.
- A service's reason is the first of these that applies: no other machine has all its devices, fewer
  of those are left than it has copies that must keep running, or room couldn't be made. If the
  search reached its limit, the last only says that it stopped before it found room.
- A reason names each device once, in the order in which the service first lists them.
- The old placer lays out every service afresh on the machines that stay, and lists the differences
  as moves.
- The old placer takes the services largest first, and gives each copy the emptiest machine that has
  its devices and room for it, and wasn't given another copy. The emptiest has the most megabytes
  that it hasn't given out yet. Ties go to the service or machine that's listed first.
- If the old placer can't place every copy of a service, it names the service and places none.
  Otherwise a copy that's already on a chosen machine stays, and the rest, in the order of `on`, go
  to the other chosen machines, emptiest first.
- With `--late-stops`, the copies that are waiting to stop on a move's destination are taken in
  turn, highest `stop_cost` first, and in the file's order if they tie. Each stays on if there's
  still room for it, and it isn't a copy of the service that's arriving.
