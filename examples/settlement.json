{
  "on": "2027-01-06",
  "budget": 10000000,
  "unfunded": 65000,
  "accounts": [
    {
      "member": "Aarhus",
      "share": 3700000,
      "cap": 555000,
      "obligation": 4255000,
      "contribution": {
        "delivered": 600000,
        "assessed": 0,
        "promised": 900000,
        "fees": 0,
        "paid": 880000
      },
      "cash_owed": 1875000,
      "surplus": 0,
      "request": {
        "due": "2027-03-31",
        "francs": 910750
      }
    },
    {
      "member": "Bologna",
      "share": 2500000,
      "cap": 250000,
      "obligation": 2750000,
      "contribution": {
        "delivered": 0,
        "assessed": 0,
        "promised": 360000,
        "fees": 50000,
        "paid": 500000
      },
      "cash_owed": 1840000,
      "surplus": 0,
      "request": {
        "due": "2027-03-31",
        "francs": 1021000
      }
    },
    {
      "member": "Coimbra",
      "share": 2300000,
      "cap": 230000,
      "obligation": 1230000,
      "departure": {
        "last_day": "2027-06-30",
        "obligation_at_notice": 2300000,
        "notice_charge": 1147480,
        "arrears_at_notice": 0
      },
      "contribution": {
        "delivered": 600000,
        "assessed": 240000,
        "promised": 0,
        "fees": -50000,
        "paid": 440000
      },
      "cash_owed": 0,
      "surplus": 0
    },
    {
      "member": "Zürich",
      "share": 1500000,
      "cap": 200000,
      "obligation": 1700000,
      "contribution": {
        "delivered": 0,
        "assessed": 0,
        "promised": 0,
        "fees": 0,
        "paid": 600000
      },
      "cash_owed": 1100000,
      "surplus": 0,
      "request": {
        "due": "2027-03-31",
        "francs": 505000
      }
    }
  ],
  "equipment": [
    {
      "name": "Tracker",
      "value": 1500000,
      "parts": [
        {
          "milestone": "sensors",
          "francs": 600000,
          "credit": {
            "delivered": "Aarhus"
          }
        },
        {
          "milestone": "assembly",
          "francs": 900000,
          "credit": {
            "promised": "Aarhus"
          }
        }
      ],
      "fees": []
    },
    {
      "name": "Magnet",
      "value": 1200000,
      "parts": [
        {
          "milestone": "design",
          "francs": 180000,
          "credit": {
            "delivered": "Coimbra"
          }
        },
        {
          "milestone": "coil",
          "francs": 420000,
          "credit": {
            "delivered": "Coimbra"
          }
        },
        {
          "milestone": "cryostat",
          "francs": 240000,
          "credit": {
            "assessed": "Coimbra"
          }
        },
        {
          "milestone": "cryostat",
          "francs": 360000,
          "credit": {
            "promised": "Bologna"
          }
        }
      ],
      "fees": [
        {
          "date": "2026-11-01",
          "old_builder": "Coimbra",
          "new_builder": "Bologna",
          "agreed": 50000,
          "francs": 50000
        }
      ]
    }
  ],
  "unassessed": [],
  "overdue": []
}
