{
  "standards": [{"name": "CU-MID", "grade": 1.2, "sd": 0.02}],
  "limits": {"blank": 0.005},
  "stretch_size": 20,
  "timeout_minutes": 30,
  "max_spoiled": 3,
  "max_strikes": 5
}
