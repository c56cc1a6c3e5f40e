{
  "name": "Hoarfell the Hill Giant",
  "made_for": 3,
  "parts": [
    {"name": "left leg", "health": 1000, "low": true, "joins": ["hips"], "weak_to": ["frost"]},
    {"name": "right leg", "health": 1000, "low": true, "joins": ["hips"], "weak_to": ["crack"]},
    {"name": "hips", "health": 3000, "joins": ["chest"], "guard": 30},
    {"name": "chest", "health": 5000, "vital": true, "guard": 70, "guarded_by": ["shield arm"],
     "weak_to": ["crack"]},
    {"name": "shield arm", "health": 1500, "joins": ["chest"], "guard": 40, "weak_to": ["frost"]},
    {"name": "head", "health": 3000, "vital": true, "joins": ["chest"], "guard": 50,
     "guarded_by": ["left leg", "right leg"], "weak_to": ["rope"]}
  ],
  "loot": [
    {"name": "Heartstone", "worth": 500, "trophy": true},
    {"name": "Oak shield", "worth": 300},
    {"name": "Giant's tooth", "worth": 80, "count": 6},
    {"name": "Pouch of silver", "worth": 25, "count": 40}
  ]
}
