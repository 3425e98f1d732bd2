// Why checking each move against the layout before it comes to the same as the definitions in
// safety.stet.
part of replay

// The memory that the first `count` instances use on a machine.
spec fn load(home: Home, layout: [Size?], machine: Int, count: Int) -> Int {
  range_list(0, count).sum(index => share(home, layout, machine, index))
}

spec fn share(home: Home, layout: [Size?], machine: Int, index: Int) -> Int {
  if layout.get(index) is some(host) and host == machine {
    safety.memory_of(home, index)
  } else {
    0
  }
}

pub spec fn is_layout_after(home: Home, stops: [Size], moves: [Move], layout: [Size?]) -> Bool {
  layout.size == home.instances.size and every index, host in layout {
    if stops.has(index) {
      host is none
    } else {
      host is some(at) and at == safety.host_after(home, moves, index)
    }
  }
}

spec fn is_safe_at_rest(home: Home, layout: [Size?]) -> Bool {
  layout.size == home.instances.size
    and (every host in layout {
      if host is some(at) { at < home.machines.size }
    })
    and (every at, machine in home.machines {
      load(home, layout, at, layout.size) <= machine.memory_mb
    })
    and every i, one in home.instances {
      every j, other in home.instances {
        if i != j and one.service == other.service { layout[i] is none or layout[i] != layout[j] }
      }
    }
}

spec fn is_allowed(home: Home, layout: [Size?], move: Move) -> Bool {
  layout.size == home.instances.size
    and home.instances.get(move.instance) is some(moving)
    and home.machines.get(move.to) is some(destination)
    and layout[move.instance] == move.from
    and move.from != move.to
    and safety.respects_devices(home, move)
    and load(home, layout, move.to, layout.size) + moving.memory_mb <= destination.memory_mb
    and every i, other in home.instances { layout[i] != move.to or other.service != moving.service }
}

proof fn judge_move(home: Home, stops: [Size], moves: [Move], step: Int, layout: [Size?]) {
  require 0 <= step < moves.size
  require is_layout_after(home, stops, moves[..step], layout), is_safe_at_rest(home, layout)
  claim safety.is_safe_step(home, stops, moves, step) == is_allowed(home, layout, moves[step])
}

proof fn judge_end(home: Home, stops: [Size], moves: [Move], layout: [Size?]) {
  require is_layout_after(home, stops, moves, layout), is_safe_at_rest(home, layout)
  claim safety.is_safe_step(home, stops, moves, moves.size)
}

proof fn allowed_move_ends_safely(home: Home, layout: [Size?], move: Move) {
  require is_safe_at_rest(home, layout), is_allowed(home, layout, move)
  claim is_safe_at_rest(home, layout.with_item_at(move.instance, move.to))
}
