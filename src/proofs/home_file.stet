// Why the names of an accepted home can be told apart.
part of home_file

proof fn listed_names_are_trimmed(file: HomeFile) {
  claim has_trimmed_names(listed_machines(file), listed_instances(file))

  prove every entry in file.machines {
    every device in entry.devices { is_trimmed(device) }
  }

  prove every entry in file.services {
    every device in entry.devices { is_trimmed(device) }
  }

  prove every machine in listed_machines(file) {
    every device in machine.devices { is_trimmed(device) }
  }

  prove every one in listed_instances(file) { file.services.any(entry => is_copy_of(one, entry)) }
  prove every one in listed_instances(file) {
    every device in one.devices { is_trimmed(device) }
  }
}
