// The household's machines, and the services that run on them.

pub type Megabytes = u32

pub data Machine { name: Text, memory_mb: Megabytes, devices: List<Text> }

// One running copy of a service. `host` is the position of the machine that it starts on.
pub data Instance {
  service: Text,
  memory_mb: Megabytes,
  data_mb: Megabytes,
  devices: List<Text>,
  host: Size,
}

// Each field is a position in the list of instances or of machines.
pub data Move { instance: Size, from: Size, to: Size }
