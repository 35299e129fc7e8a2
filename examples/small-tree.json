{
  "name": "Small tree",
  "max_per_cluster": 2,
  "growth": {"days_to_harvest": 100, "fruitlet_grams": 12, "full_size_grams": 260,
             "leaf_sugar_grams_per_m2_day": 6.5},
  "grades": [
    {"name": "120s", "from_grams": 140, "price_per_tray": 24.50},
    {"name": "100s", "from_grams": 170, "price_per_tray": 33.00}
  ],
  "branches": [
    {"name": "trunk", "length_m": 0.8, "diameter_mm": 50, "leaf_m2": 0, "max_load_kg": 20},
    {"name": "north", "grows_from": "trunk", "length_m": 1.0, "diameter_mm": 16, "leaf_m2": 0.45,
     "max_load_kg": 5, "clusters": [5, 4, 5, 3, 4, 5, 2, 4]},
    {"name": "south", "grows_from": "trunk", "length_m": 0.9, "diameter_mm": 10, "leaf_m2": 0.25,
     "max_load_kg": 0.8, "clusters": [4, 3, 5, 2, 3, 4]}
  ]
}
