{"by": "lot", "criteria": [
  {"name": "Low range", "zone": "A", "percent": 80, "from": 0, "below": 100, "min_pairs": 10},
  {"name": "High range", "zone": "A", "percent": 85, "from": 100, "min_pairs": 20},
  {"name": "No large errors", "zone": "C", "percent": 99}
]}
