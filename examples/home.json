{
  "machines": [
    {"name": "attic", "memory_mb": 4096, "devices": ["zigbee"]},
    {"name": "desk", "memory_mb": 4096, "devices": ["disks"]},
    {"name": "closet", "memory_mb": 4096, "devices": ["zigbee"]}
  ],
  "services": [
    {"name": "lights", "memory_mb": 1536, "data_mb": 400, "devices": ["zigbee"], "on": ["attic"]},
    {"name": "dns", "memory_mb": 256, "data_mb": 20, "on": ["attic", "closet"]},
    {"name": "photos", "memory_mb": 3072, "data_mb": 9000, "on": ["closet"]},
    {"name": "wiki", "memory_mb": 2048, "data_mb": 700, "on": ["desk"]},
    {"name": "backup", "memory_mb": 512, "data_mb": 100, "devices": ["disks"], "on": ["desk"]}
  ]
}
