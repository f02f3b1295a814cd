{
  "river": [
    {"left": [0, 0], "right": [1000, 0], "readings": [
      {"from_left_m": 0, "depth_m": 500, "ebb_mps": 1, "flood_mps": 1},
      {"from_left_m": 1000, "depth_m": 500, "ebb_mps": 1, "flood_mps": 1}]},
    {"left": [0, 20000], "right": [1000, 20000], "readings": [
      {"from_left_m": 0, "depth_m": 500, "ebb_mps": 1, "flood_mps": 1},
      {"from_left_m": 1000, "depth_m": 500, "ebb_mps": 1, "flood_mps": 1}]}
  ],
  "snags": [{"name": "Old ferry", "at": [200, 8000], "radius_m": 15}],
  "lanes": [],
  "sanctuaries": [],
  "closed": [],
  "tides": {"measured_range_m": 2, "turns": [
    {"time": "2027-02-28 18:00", "height_m": 2},
    {"time": "2027-03-01 00:00", "height_m": 0},
    {"time": "2027-03-01 06:00", "height_m": 2}
  ]},
  "net": {"mesh_mm": 100, "twine_mm": 0.5, "panels": [
    {"length_m": 100, "depth_m": 6, "floats": 20, "float_lift_g": 500, "weights": 40, "weight_g": 100}
  ]},
  "crew": {"haul_minutes": 20, "longest_drift_minutes": 120},
  "places": [{"name": "Ghat", "from": [150, 5000], "toward": 90}],
  "times": [{"first": "2027-02-28 20:00"}]
}
