{
  "phrases": [
    {"text": "heavy rain", "when": {"element": "rain", "at_least": 4}, "coverage": 50},
    {"text": "rain", "when": {"element": "rain", "at_least": 0.2}, "coverage": 70},
    {"text": "showers", "when": {"element": "rain", "at_least": 0.2}, "coverage": 25},
    {"text": "isolated showers", "when": {"element": "rain", "at_least": 0.2}, "coverage": 5},
    {"text": "dry", "when": {"element": "rain", "below": 0.2}, "coverage": 100, "change_text": "clearing", "is_quiet": true},
    {"text": "mainly dry", "when": {"element": "rain", "below": 0.2}, "coverage": 95, "change_text": "mostly clearing", "is_quiet": true},

    {"text": "strong winds", "when": {"element": "wind", "at_least": 40}, "coverage": 50},
    {"text": "some strong winds", "when": {"element": "wind", "at_least": 40}, "coverage": 25},
    {"text": "moderate winds", "when": {"element": "wind", "at_least": 20}, "coverage": 50},
    {"text": "light winds", "when": {"element": "wind", "below": 20}, "coverage": 50, "change_text": "easing", "is_quiet": true},

    {"text": "hot", "when": {"element": "temperature", "at_least": 30}, "coverage": 50},
    {"text": "warm", "when": {"element": "temperature", "at_least": 22}, "coverage": 50},
    {"text": "mild", "when": {"element": "temperature", "at_least": 15}, "coverage": 50},
    {"text": "cool", "when": {"element": "temperature", "at_least": 8}, "coverage": 50},
    {"text": "cold", "when": {"element": "temperature", "below": 8}, "coverage": 50}
  ],
  "hazards": [
    {"text": "torrential rain", "when": {"element": "rain", "at_least": 20}},
    {"text": "gales", "when": {"element": "wind", "at_least": 62}},
    {"text": "storm-force winds", "when": {"element": "wind", "at_least": 89}},
    {"text": "extreme heat", "when": {"element": "temperature", "at_least": 38}},
    {"text": "frost", "when": {"element": "temperature", "below": 0}}
  ],
  "thresholds": [
    {"element": "rain", "moves_by": 2, "crosses": [0.2], "coverage": 20},
    {"element": "wind", "moves_by": 15, "coverage": 20},
    {"element": "temperature", "moves_by": 3, "coverage": 20},
    {"element": "rain", "moves_by": 10, "coverage": 5}
  ]
}
