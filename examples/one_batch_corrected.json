{
  "vessels": {
    "P1": { "stage": "pasteurizing", "liters": 600 },
    "T1": { "stage": "aging", "liters": 600 },
    "F1": { "stage": "freezing", "liters": 600 }
  },
  "recipes": {
    "vanilla": {
      "allergens": ["milk", "egg"],
      "heating": { "celsius": 80, "hold_seconds": 15, "max_gap_seconds": 5 },
      "aging_seconds": 14400,
      "freezing_seconds": 600
    }
  },
  "orders": [
    { "id": "B1", "recipe": "vanilla", "liters": 500 }
  ],
  "limits": {
    "pasteurizing_seconds": 5400,
    "aging_seconds": 86400,
    "freezing_seconds": 1800,
    "cleaning_seconds": 1800,
    "retry_seconds": 300
  }
}
