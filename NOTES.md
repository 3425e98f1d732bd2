# Notes

## Open questions about the spec
- **What does the old placer move?** The spec only says that it filters by device and picks the
  emptiest host. Here it lays out every service afresh on the machines that stay, and lists the
  differences as moves. If it only moved the services of the machine being emptied, it would have
  no space during a move to ignore, and could never copy more than another plan.
- **May moves overlap?** Here they don't. Each one finishes before the next begins.

## Rules that must always hold
1. No machine exceeds its memory at any step, counting a service in transit on both machines.
2. Two copies of one service never share a machine, even during a move.
3. A service tied to a device is never moved to a machine without it.
4. After a printed plan, the machine is empty, and every service is still running somewhere.
5. Of the two plans, the one that's printed is valid, and no valid one copies less data.
6. I'm never told that there's no plan when there is one.
