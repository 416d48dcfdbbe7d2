{"jobs": [
  {"name": "update", "schedule": "0 1 * * *", "commands": ["update"]},
  {"name": "extract", "schedule": "0 2 * * *", "commands": ["extract"], "apart_from": ["update"]},
  {"name": "notices", "schedule": "0 3 * * *", "commands": ["notices"], "apart_from": ["extract"]}
]}
