{
  "machines": [
    {"name": "attic", "memory_mb": 4096},
    {"name": "desk", "memory_mb": 4096, "devices": ["disks"]},
    {"name": "closet", "memory_mb": 1024}
  ],
  "services": [
    {"name": "wiki", "memory_mb": 2048, "data_mb": 700, "stop_cost": 1, "on": ["desk"]},
    {"name": "backup", "memory_mb": 512, "data_mb": 100, "devices": ["disks"], "stop_cost": 5,
     "on": ["desk"]},
    {"name": "dns", "memory_mb": 256, "data_mb": 20, "stop_cost": 3, "min_copies": 2,
     "on": ["attic", "desk", "closet"]}
  ]
}
