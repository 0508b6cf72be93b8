{
  "budget": 10000000,
  "start": "2025-01-01",
  "end": "2029-12-31",
  "notice_months": 12,
  "formula": [
    {"percent": 80, "by": {"measure": "authors"}},
    {"percent": 20, "by": "equal_parts"}
  ],
  "calls": [
    {"due": "2025-03-31", "percent": 20},
    {"due": "2026-03-31", "percent": 20},
    {"due": "2027-03-31", "percent": 25},
    {"due": "2028-03-31", "percent": 20},
    {"due": "2029-03-31", "percent": 15}
  ],
  "members": [
    {
      "name": "Aarhus", "measures": {"authors": 40}, "cap": {"percent": 15},
      "payments": [{"date": "2025-03-20", "francs": 440000}, {"date": "2026-03-25", "francs": 440000}]
    },
    {
      "name": "Bologna", "measures": {"authors": 25}, "cap": {"percent": 10},
      "payments": [{"date": "2025-03-31", "francs": 500000}]
    },
    {
      "name": "Coimbra", "measures": {"authors": 22.5}, "cap": {"percent": 10},
      "notice_given": "2026-06-30",
      "payments": [{"date": "2025-04-02", "francs": 220000}, {"date": "2026-03-30", "francs": 220000}]
    },
    {
      "name": "Zürich", "measures": {"authors": 12.5}, "cap": {"francs": 200000},
      "payments": [{"date": "2025-03-14", "francs": 300000}, {"date": "2026-03-13", "francs": 300000}]
    }
  ],
  "equipment": [
    {
      "name": "Tracker", "value": 1500000, "builder": "Aarhus",
      "milestones": [
        {"name": "sensors", "percent": 40, "due": "2026-06-30", "delivered": "2026-07-15"},
        {"name": "assembly", "percent": 60, "due": "2028-06-30"}
      ]
    },
    {
      "name": "Magnet", "value": 1200000, "builder": "Coimbra",
      "milestones": [
        {"name": "design", "percent": 15, "due": "2025-09-30", "delivered": "2025-09-12"},
        {"name": "coil", "percent": 35, "due": "2026-09-30", "delivered": "2026-10-20"},
        {
          "name": "cryostat", "percent": 50, "due": "2028-03-31",
          "assessments": [{"date": "2026-11-01", "percent": 40}]
        }
      ],
      "reassignments": [{"date": "2026-11-01", "to": "Bologna", "restart_fee": 50000}]
    }
  ]
}
