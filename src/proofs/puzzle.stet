// Why there's no plan if a service has more copies that must run than there are machines for it.
part of puzzle

// Each running copy ends on a different one of the destinations.
proof fn plan_needs_enough_machines(
  home: Home,
  leaving: Size,
  index: Size,
  stops: [Size],
  moves: [Move],
) {
  require index < home.instances.size, safety.is_valid(home, stops, moves, leaving)
  claim has_enough_machines(home, leaving, index)

  all = range_list(0, home.instances.size).filter(at => is_running_copy(home, stops, index, at))
  prove every at in all {
    destinations(home, leaving, index).has(safety.host_after(home, moves, at))
  } by {
    ends_on_a_destination(home, leaving, index, stops, moves, at)
  }

  // No copy is counted twice, and no two end on the same machine.
  prove all.all_distinct(at => at)
  prove every i, one in all {
    every j, other in all {
      if i != j {
        safety.host_after(home, moves, one) != safety.host_after(home, moves, other)
      }
    }
  } by {
    end_apart(home, leaving, stops, moves, index, one, other)
  }

  pigeonhole(all, at => safety.host_after(home, moves, at), destinations(home, leaving, index))
  enough_keep_running(home, stops, index)
}

proof fn enough_keep_running(home: Home, stops: [Size], index: Size) {
  require index < home.instances.size, safety.may_stop(home, stops)
  claim safety.running_copies(home, stops, home.instances[index].service) >= must_run(home, index)

  service = home.instances[index].service
  if stops.first_where(at => home.instances.get(at)?.service == service) is some(stopped) {
    prove safety.can_spare(home, stops, stopped)
  } else {
    prove every at, other in home.instances {
      if other.service == service { not stops.has(at) }
    }

    prove safety.running_copies(home, stops, service)
      == home.instances.count(other => other.service == service)
    prove safety.running_copies(home, stops, service)
      == 1 + other_copies(home, index, home.instances.size).size
  }
}

spec fn is_running_copy(home: Home, stops: [Size], index: Size, at: Int) -> Bool {
  index < home.instances.size
    and 0 <= at < home.instances.size
    and home.instances[at].service == home.instances[index].service
    and not stops.has(at)
}

proof fn end_apart(
  home: Home,
  leaving: Size,
  stops: [Size],
  moves: [Move],
  index: Size,
  one: Int,
  other: Int,
) {
  require safety.is_valid(home, stops, moves, leaving)
  require is_running_copy(home, stops, index, one),
    is_running_copy(home, stops, index, other),
    one != other
  claim safety.host_after(home, moves, one) != safety.host_after(home, moves, other)

  host = safety.host_after(home, moves, one)
  prove safety.occupies(home, stops, moves, moves.size, one, host)
}

proof fn ends_on_a_destination(
  home: Home,
  leaving: Size,
  index: Size,
  stops: [Size],
  moves: [Move],
  at: Int,
) {
  require safety.is_valid(home, stops, moves, leaving), is_running_copy(home, stops, index, at)
  claim destinations(home, leaving, index).has(safety.host_after(home, moves, at))

  ends_with_its_devices(home, moves, at)
  prove equipped(home.machines, home.instances[index].devices)
    .has(safety.host_after(home, moves, at))
}

proof fn ends_with_its_devices(home: Home, moves: [Move], index: Int) {
  require 0 <= index < home.instances.size
  require every move in moves { safety.respects_devices(home, move) }
  claim home.machines.get(safety.host_after(home, moves, index)) is some(machine)
    and has_devices(machine, home.instances[index].devices)
}
