{
  "name": "Young Royal Gala",
  "max_per_cluster": 2,
  "tray_kg": 18,
  "trees": 2000,
  "growth": {
    "days_to_harvest": 100,
    "fruitlet_grams": 12,
    "full_size_grams": 260,
    "leaf_sugar_grams_per_m2_day": 6.5,
    "size_spread": 0.15
  },
  "grades": [
    {"name": "150s", "from_grams": 110, "price_per_tray": 14.00},
    {"name": "120s", "from_grams": 140, "price_per_tray": 24.50},
    {"name": "100s", "from_grams": 170, "price_per_tray": 33.00},
    {"name": "80s", "from_grams": 210, "price_per_tray": 35.00}
  ],
  "branches": [
    {"name": "trunk", "length_m": 0.8, "diameter_mm": 55, "leaf_m2": 0, "max_load_kg": 40},
    {"name": "north", "grows_from": "trunk", "length_m": 1.1, "diameter_mm": 22, "leaf_m2": 0.9,
     "max_load_kg": 7, "clusters": [5, 4, 5, 3, 4, 5, 2, 4, 5, 3, 4, 4, 5, 3]},
    {"name": "north tip", "grows_from": "north", "length_m": 0.5, "diameter_mm": 9, "leaf_m2": 0.25,
     "max_load_kg": 0.8, "clusters": [4, 5, 3, 4, 5, 4]},
    {"name": "south", "grows_from": "trunk", "length_m": 1.2, "diameter_mm": 16, "leaf_m2": 0.8,
     "sunlight": 0.55, "max_load_kg": 4, "clusters": [3, 4, 2, 5, 3, 4, 1, 3, 4, 5, 3, 2, 4, 3, 4]},
    {"name": "leader", "grows_from": "trunk", "length_m": 1.0, "diameter_mm": 32, "leaf_m2": 0.5,
     "max_load_kg": 14, "clusters": [5, 4, 4, 3, 5, 4]},
    {"name": "east", "grows_from": "leader", "length_m": 0.9, "diameter_mm": 16, "leaf_m2": 0.65,
     "sunlight": 0.9, "max_load_kg": 4, "clusters": [4, 5, 5, 3, 4, 2, 5, 4, 4, 3, 5, 4]},
    {"name": "top", "grows_from": "leader", "length_m": 0.9, "diameter_mm": 14, "leaf_m2": 0.55,
     "max_load_kg": 2.5, "clusters": [5, 5, 4, 5, 3, 4, 5, 4, 5]}
  ]
}
