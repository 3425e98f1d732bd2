// Why late stops are safe. A copy that's waiting to stop never moves, so it only adds to what's on
// its own machine, and only a move to that machine can clash with it.
part of schedule

// The memory that's free on the move's destination while it's under way.
spec fn room_in(home: Home, layout: [Size?], move: Move) -> Int {
  Int(home.machines.get(move.to)?.memory_mb else 0)
    - safety.memory_of(home, move.instance)
    - range_list(0, layout.size)
      .sum(index => if layout[index] == move.to { safety.memory_of(home, index) } else { 0 })
}

// The same, for one of the plan's moves, once all of its stops have been made.
spec fn planned_room(plan: Plan, made: Int) -> Int {
  move = plan.moves.get(made) else return 0
  Int(plan.home.machines.get(move.to)?.memory_mb else 0)
    - safety.memory_used(plan.home, plan.stops, plan.moves, made, move.to)
}

spec fn starts_on(home: Home, index: Int, machine: Int) -> Bool {
  home.instances.get(index) is some(instance) and instance.host == machine
}

spec fn memory_on(home: Home, copies: [Size], machine: Int) -> Int {
  copies.sum(index => if starts_on(home, index, machine) {
    safety.memory_of(home, index)
  } else {
    0
  })
}

// The move brings another copy of the same service to this one's machine.
spec fn clashes(home: Home, index: Int, move: Move) -> Bool {
  starts_on(home, index, move.to)
    and home.instances.get(index)?.service == home.instances.get(move.instance)?.service
}

spec fn can_stay(home: Home, copies: [Size], move: Move, room_mb: Int) -> Bool {
  memory_on(home, copies, move.to) <= room_mb
    and every index in copies { not clashes(home, index, move) }
}

spec fn is_in_the_way(home: Home, index: Int, staying: [Size], move: Move, room_mb: Int) -> Bool {
  clashes(home, index, move)
    or (starts_on(home, index, move.to)
      and memory_on(home, staying, move.to) + safety.memory_of(home, index) > room_mb)
}

spec fn are_stops(steps: [Step], stops: [Size]) -> Bool {
  steps.size == stops.size and every at, index in stops { steps[at] == :stop(index) }
}

proof fn adding_stops(plan: Plan, steps: [Step], added: [Step], stops: [Size]) {
  require are_stops(added, stops), is_safe_throughout(plan, steps)
  claim moves_in(steps + added) == moves_in(steps)
  claim stops_in(steps + added) == stops_in(steps) + stops
  claim latest_stops(steps + added) == latest_stops(steps) + stops
  claim is_safe_throughout(plan, steps + added)
  claim stops_only_when_needed(plan, steps + added) == stops_only_when_needed(plan, steps)
  decreases stops.size

  if stops.last() is some(index) {
    earlier = added[..added.size - 1]
    adding_stops(plan, steps, earlier, stops[..stops.size - 1])
    stop_is_safe(plan, steps + earlier, index)
  }
}

proof fn starts_safely(plan: Plan) {
  claim is_safe_throughout(plan, [])

  prove safety.is_safe_step(plan.home, [], [], 0)
}

proof fn room_is_as_planned(plan: Plan, made: Int, layout: [Size?]) {
  require 0 <= made < plan.moves.size
  require replay.is_layout_after(plan.home, plan.stops, plan.moves[..made], layout)
  claim room_in(plan.home, layout, plan.moves[made]) == planned_room(plan, made)
  claim planned_room(plan, made) >= 0
  claim safety.is_possible(plan.home, plan.stops, plan.moves[..made], plan.moves[made])

  prove safety.is_safe_step(plan.home, plan.stops, plan.moves, made)
}

proof fn layout_follows_move(plan: Plan, made: Int, layout: [Size?]) {
  require 0 <= made < plan.moves.size
  require replay.is_layout_after(plan.home, plan.stops, plan.moves[..made], layout)

  spec move = plan.moves[made]
  claim move.instance < layout.size
    and replay.is_layout_after(
      plan.home,
      plan.stops,
      plan.moves[..made + 1],
      layout.with_item_at(move.instance, move.to),
    )
}

proof fn stop_is_safe(plan: Plan, steps: [Step], index: Size) {
  require is_safe_throughout(plan, steps)
  claim is_safe_throughout(plan, steps + [:stop(index)])

  made = moves_in(steps).size
  moves = plan.moves.first_items(made)
  one_more_stop(plan.home, stops_in(steps), moves, made, index)
}

proof fn one_more_stop(home: Home, stops: [Size], moves: [Move], step: Int, index: Size) {
  require step >= moves.size, safety.is_safe_step(home, stops, moves, step)
  claim safety.is_safe_step(home, stops + [index], moves, step)

  prove every at in 0..home.machines.size {
    safety.memory_used(home, stops + [index], moves, step, at)
      <= safety.memory_used(home, stops, moves, step, at)
  }
}

proof fn move_is_safe(plan: Plan, steps: [Step], staying: [Size]) {
  spec made = moves_in(steps).size

  require made < plan.moves.size, is_safe_throughout(plan, steps)
  require is_permutation(stops_in(steps) + staying, plan.stops)
  require can_stay(plan.home, staying, plan.moves[made], planned_room(plan, made))

  claim is_safe_throughout(plan, steps + [:move(plan.moves[made])])

  move = plan.moves[made]
  stopped = stops_in(steps)
  arrives_within_memory(plan, stopped, staying, made)
  arrives_apart(plan, stopped, staying, made)
  prove not stopped.has(move.instance)
  ends_safely(plan.home, stopped, plan.moves, made)
}

proof fn move_needs_stops(plan: Plan, steps: [Step], staying: [Size], due: [Size]) {
  spec made = moves_in(steps).size

  require made < plan.moves.size, stops_only_when_needed(plan, steps)
  require is_permutation(stops_in(steps) + staying, plan.stops)
  require is_permutation(latest_stops(steps), due)
  require every index in due {
    is_in_the_way(plan.home, index, staying, plan.moves[made], planned_room(plan, made))
  }

  claim stops_only_when_needed(plan, steps + [:move(plan.moves[made])])

  latest_stops_are_made(steps)
  prove every index in latest_stops(steps) {
    not safety.is_safe_step(
      plan.home,
      stops_in(steps).filter(other => other != index),
      plan.moves,
      made,
    )
  } by {
    cannot_stay_on(plan, stops_in(steps), staying, index, made)
  }
}

proof fn latest_stops_are_made(steps: [Step]) {
  claim every index in latest_stops(steps) { stops_in(steps).has(index) }
}

proof fn cannot_stay_on(plan: Plan, stopped: [Size], staying: [Size], index: Size, made: Int) {
  require 0 <= made < plan.moves.size, is_permutation(stopped + staying, plan.stops)
  require stopped.has(index)
  require is_in_the_way(plan.home, index, staying, plan.moves[made], planned_room(plan, made))

  spec others = stopped.filter(other => other != index)
  claim not safety.is_safe_step(plan.home, others, plan.moves, made)

  move = plan.moves[made]
  never_moves(plan, index, made)
  if clashes(plan.home, index, move) {
    prove safety.occupies(plan.home, others, plan.moves, made, index, move.to)
  } else {
    staying_adds_memory(plan, stopped, staying, made, move.to)
    stop_frees_memory(plan, others, index, made, move.to)
    prove every at in 0..plan.home.instances.size { (others + [index]).has(at) == stopped.has(at) }
    prove safety.memory_used(plan.home, others + [index], plan.moves, made, move.to)
      == safety.memory_used(plan.home, stopped, plan.moves, made, move.to)
  }
}

proof fn arrives_within_memory(plan: Plan, stopped: [Size], staying: [Size], made: Int) {
  require 0 <= made < plan.moves.size, is_permutation(stopped + staying, plan.stops)
  require safety.stays_within_memory(plan.home, stopped, plan.moves[..made], made)
  require memory_on(plan.home, staying, plan.moves[made].to) <= planned_room(plan, made)
  claim safety.stays_within_memory(plan.home, stopped, plan.moves, made)

  staying_adds_memory(plan, stopped, staying, made, plan.moves[made].to)
  prove every at in 0..plan.home.machines.size {
    if at != plan.moves[made].to {
      safety.memory_used(plan.home, stopped, plan.moves, made, at)
        == safety.memory_used(plan.home, stopped, plan.moves[..made], made, at)
    }
  }
}

proof fn arrives_apart(plan: Plan, stopped: [Size], staying: [Size], made: Int) {
  require 0 <= made < plan.moves.size, is_permutation(stopped + staying, plan.stops)
  require safety.keeps_copies_apart(plan.home, stopped, plan.moves[..made], made)
  require every index in staying { not clashes(plan.home, index, plan.moves[made]) }
  claim safety.keeps_copies_apart(plan.home, stopped, plan.moves, made)

  prove safety.is_safe_step(plan.home, plan.stops, plan.moves, made)
  prove every index in plan.stops { stopped.has(index) or staying.has(index) }
  prove every index in plan.stops {
    starts_on(plan.home, index, safety.host_after(plan.home, plan.moves[..made], index))
  } by {
    never_moves(plan, index, made)
  }
}

proof fn ends_safely(home: Home, stops: [Size], moves: [Move], step: Int) {
  require 0 <= step < moves.size, safety.is_safe_step(home, stops, moves, step)
  claim safety.is_safe_step(home, stops, moves[..step + 1], step + 1)

  prove every index in 0..home.instances.size {
    every at in 0..home.machines.size {
      if safety.occupies(home, stops, moves[..step + 1], step + 1, index, at) {
        safety.occupies(home, stops, moves, step, index, at)
      }
    }
  }

  prove every at in 0..home.machines.size {
    safety.memory_used(home, stops, moves[..step + 1], step + 1, at)
      <= safety.memory_used(home, stops, moves, step, at)
  }
}

proof fn never_moves(plan: Plan, index: Size, made: Int) {
  require 0 <= made <= plan.moves.size, plan.stops.has(index)
  claim starts_on(plan.home, index, safety.host_after(plan.home, plan.moves[..made], index))
  decreases made

  if made > 0 { never_moves(plan, index, made - 1) }
}

proof fn staying_adds_memory(
  plan: Plan,
  stopped: [Size],
  staying: [Size],
  made: Int,
  machine: Int,
) {
  require 0 <= made < plan.moves.size, is_permutation(stopped + staying, plan.stops)
  claim safety.memory_used(plan.home, stopped, plan.moves, made, machine)
    == safety.memory_used(plan.home, plan.stops, plan.moves, made, machine)
      + memory_on(plan.home, staying, machine)
  decreases staying.size

  if staying.last() is some(index) {
    prove plan.stops.is_sorted() and plan.stops.all_distinct(one => one)
    staying_adds_memory(plan, stopped + [index], staying[..staying.size - 1], made, machine)
    stop_frees_memory(plan, stopped, index, made, machine)
  } else {
    prove every index in 0..plan.home.instances.size { stopped.has(index) == plan.stops.has(index) }
  }
}

proof fn stop_frees_memory(plan: Plan, stopped: [Size], index: Size, made: Int, machine: Int) {
  require 0 <= made < plan.moves.size, plan.stops.has(index), not stopped.has(index)
  claim safety.memory_used(plan.home, stopped, plan.moves, made, machine)
    == safety.memory_used(plan.home, stopped + [index], plan.moves, made, machine)
      + if starts_on(plan.home, index, machine) { safety.memory_of(plan.home, index) } else { 0 }

  never_moves(plan, index, made)
  prove safety.is_safe_step(plan.home, plan.stops, plan.moves, made)
}
