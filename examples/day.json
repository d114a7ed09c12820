{
  "vessels": {
    "P1": { "stage": "pasteurizing", "liters": 600 },
    "T1": { "stage": "aging", "liters": 600 },
    "T2": { "stage": "aging", "liters": 300 },
    "F1": { "stage": "freezing", "liters": 600 }
  },
  "recipes": {
    "vanilla": {
      "allergens": ["milk"],
      "heating": { "celsius": 69, "hold_seconds": 1800, "max_gap_seconds": 60 },
      "aging_seconds": 14400,
      "freezing_seconds": 600
    },
    "peanut": {
      "allergens": ["milk", "peanut"],
      "heating": { "celsius": 80, "hold_seconds": 25, "max_gap_seconds": 5 },
      "aging_seconds": 14400,
      "freezing_seconds": 720
    }
  },
  "orders": [
    { "id": "B1", "recipe": "peanut", "liters": 250 },
    { "id": "B2", "recipe": "vanilla", "liters": 500 },
    { "id": "B3", "recipe": "vanilla", "liters": 300 }
  ],
  "limits": {
    "pasteurizing_seconds": 5400,
    "aging_seconds": 86400,
    "freezing_seconds": 1800,
    "cleaning_seconds": 1800,
    "retry_seconds": 30
  }
}
