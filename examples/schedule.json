{
  "hourly_rates": {"clerical": 20, "professional": 45, "attorney": 80},
  "page_rates": {"paper": 0.10, "color": 0.50},
  "round_labor": {"to": "15m", "direction": "up"},
  "waive_below": 25,
  "categories": {
    "commercial": {"pays_for": ["search", "review", "copying"]},
    "news media": {"pays_for": ["copying"], "free_pages": 100},
    "other": {"pays_for": ["search", "copying"], "free_time": "2h", "free_pages": 100}
  }
}
