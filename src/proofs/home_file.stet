// Why the names of an accepted home can be told apart, and its services have their `min_copies`.
part of home_file

proof fn listed_names_are_trimmed(file: HomeFile) {
  claim has_trimmed_names(listed_machines(file), listed_instances(file))

  prove every entry in file.machines {
    every device in entry.devices { is_trimmed(device) }
  }

  prove every entry in file.services {
    every device in entry.devices { is_trimmed(device) }
  }

  prove every machine in listed_machines(file) {
    every device in machine.devices { is_trimmed(device) }
  }

  prove every one in listed_instances(file) { file.services.any(entry => is_copy_of(one, entry)) }
  prove every one in listed_instances(file) {
    every device in one.devices { is_trimmed(device) }
  }
}

proof fn listed_capitals_hide_nothing(file: HomeFile) {
  require has_no_look_alikes(file)
  claim capitals_hide_nothing(listed_machines(file), listed_instances(file))

  machines = listed_machines(file)
  instances = listed_instances(file)
  prove every one in instances { file.services.any(entry => is_copy_of(one, entry)) }
  prove are_spelled_one_way(instances.map(one => one.service))
  prove every entry in file.machines {
    every device in entry.devices { listed_devices(file).has(device) }
  }

  prove every machine in machines {
    every device in machine.devices { listed_devices(file).has(device) }
  }

  prove every one in instances {
    every device in one.devices { listed_devices(file).has(device) }
  }

  prove every one in instances {
    every machine in machines { are_spelled_one_way(one.devices + machine.devices) }
  }
}

proof fn listed_copies_are_enough(file: HomeFile, services: [ServiceEntry]) {
  claim home.has_min_copies(services.flat_map(service => copies(file, service)))

  if services.last() is some(last) {
    listed_copies_are_enough(file, services[..services.size - 1])
  }
}
