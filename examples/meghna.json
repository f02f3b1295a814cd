{
  "river": [
    {"left": [1300, 9000], "right": [0, 9000], "readings": [
      {"from_left_m": 150, "depth_m": 7, "ebb_mps": 0.85, "flood_mps": 0.6},
      {"from_left_m": 650, "depth_m": 12, "ebb_mps": 1.0, "flood_mps": 0.7},
      {"from_left_m": 1150, "depth_m": 9, "ebb_mps": 0.9, "flood_mps": 0.65}
    ]},
    {"left": [1400, 6500], "right": [100, 6400], "readings": [
      {"from_left_m": 150, "depth_m": 5, "ebb_mps": 0.8, "flood_mps": 0.6},
      {"from_left_m": 650, "depth_m": 12, "ebb_mps": 1.0, "flood_mps": 0.7},
      {"from_left_m": 1150, "depth_m": 14, "ebb_mps": 1.0, "flood_mps": 0.7}
    ]},
    {"left": [1850, 4300], "right": [750, 3900], "readings": [
      {"from_left_m": 150, "depth_m": 3, "ebb_mps": 0.8, "flood_mps": 0.6},
      {"from_left_m": 600, "depth_m": 13, "ebb_mps": 1.1, "flood_mps": 0.8},
      {"from_left_m": 1050, "depth_m": 19, "ebb_mps": 1.2, "flood_mps": 0.8, "ebb_toward": 162}
    ]},
    {"left": [3000, 2300], "right": [1700, 1700], "readings": [
      {"from_left_m": 150, "depth_m": 6, "ebb_mps": 0.8, "flood_mps": 0.6},
      {"from_left_m": 700, "depth_m": 11, "ebb_mps": 0.95, "flood_mps": 0.7},
      {"from_left_m": 1280, "depth_m": 12, "ebb_mps": 0.95, "flood_mps": 0.7}
    ]},
    {"left": [3900, 100], "right": [2350, -400], "readings": [
      {"from_left_m": 150, "depth_m": 8, "ebb_mps": 0.75, "flood_mps": 0.6},
      {"from_left_m": 800, "depth_m": 10, "ebb_mps": 0.85, "flood_mps": 0.65},
      {"from_left_m": 1480, "depth_m": 8, "ebb_mps": 0.8, "flood_mps": 0.6}
    ]}
  ],
  "snags": [
    {"name": "Sunken launch", "at": [1330, 4500], "radius_m": 30},
    {"name": "Old stakes", "at": [1150, 7900], "radius_m": 15}
  ],
  "lanes": [
    {"name": "Cargo route", "outline": [
      [60, 9000], [160, 6400], [810, 3920], [1760, 1730], [2410, -380],
      [2600, -320], [1940, 1810], [990, 3990], [360, 6420], [260, 9000]
    ]}
  ],
  "sanctuaries": [
    {"name": "Hilsa nursery", "outline": [[2300, 1300], [3400, 1700], [3900, 100], [2750, -270]]}
  ],
  "closed": [
    {"name": "Jatka ban", "first": "2027-03-01", "last": "2027-04-30"}
  ],
  "tides": {
    "measured_range_m": 1.8,
    "current_lag_minutes": 40,
    "turns": [
      {"time": "2027-02-28 03:10", "height_m": 0.6},
      {"time": "2027-02-28 08:50", "height_m": 2.3},
      {"time": "2027-02-28 15:35", "height_m": 0.7},
      {"time": "2027-02-28 21:15", "height_m": 2.2},
      {"time": "2027-03-01 04:00", "height_m": 0.8}
    ]
  },
  "net": {
    "mesh_mm": 90,
    "twine_mm": 0.4,
    "panels": [
      {"length_m": 60, "depth_m": 6, "floats": 20, "float_lift_g": 300, "weights": 30, "weight_g": 120},
      {"length_m": 60, "depth_m": 6, "floats": 20, "float_lift_g": 300, "weights": 30, "weight_g": 120},
      {"length_m": 60, "depth_m": 7, "floats": 14, "float_lift_g": 300, "weights": 30, "weight_g": 135},
      {"length_m": 60, "depth_m": 6, "floats": 20, "float_lift_g": 300, "weights": 30, "weight_g": 120},
      {"length_m": 60, "depth_m": 6, "floats": 20, "float_lift_g": 300, "weights": 30, "weight_g": 120}
    ]
  },
  "crew": {"haul_minutes": 25, "longest_drift_minutes": 150, "least_spread_percent": 60, "clearance_m": 25},
  "places": [
    {"name": "North ghat", "from": [850, 8500], "toward": 270},
    {"name": "Below the bend", "from": [2200, 3000], "toward": 245}
  ],
  "times": [
    {"first": "2027-02-28 09:00", "last": "2027-02-28 23:00", "every_minutes": 120},
    {"first": "2027-02-28 23:45"}
  ]
}
