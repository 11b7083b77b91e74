{
  "nights": {
    "2027-03-10": {
      "rate": {
        "name": "Saver",
        "price": 100.00,
        "min_stay": 3,
        "deadlines": [
          {
            "percent": 50,
            "from": "2027-03-03T00:00"
          },
          {
            "percent": 100,
            "from": "2027-03-09T00:00"
          }
        ]
      },
      "standing": {
        "offer": {
          "name": "4 for 3",
          "nth": 4
        },
        "is_free": false
      },
      "min_fee": 0.00,
      "shorter_rates": [
        {
          "name": "Flex",
          "price": 150.00,
          "min_stay": 1,
          "cancellation": [
            {
              "percent": 100,
              "at": "18:00:00"
            }
          ]
        }
      ]
    },
    "2027-03-11": {
      "rate": {
        "name": "Saver",
        "price": 100.00,
        "min_stay": 3,
        "deadlines": [
          {
            "percent": 50,
            "from": "2027-03-03T00:00"
          },
          {
            "percent": 100,
            "from": "2027-03-09T00:00"
          }
        ]
      },
      "standing": {
        "offer": {
          "name": "4 for 3",
          "nth": 4
        },
        "is_free": false
      },
      "min_fee": 0.00,
      "shorter_rates": [
        {
          "name": "Flex",
          "price": 150.00,
          "min_stay": 1,
          "cancellation": [
            {
              "percent": 100,
              "at": "18:00:00"
            }
          ]
        }
      ]
    },
    "2027-03-12": {
      "rate": {
        "name": "Saver",
        "price": 100.00,
        "min_stay": 3,
        "deadlines": [
          {
            "percent": 50,
            "from": "2027-03-03T00:00"
          },
          {
            "percent": 100,
            "from": "2027-03-09T00:00"
          }
        ]
      },
      "standing": {
        "offer": {
          "name": "4 for 3",
          "nth": 4
        },
        "is_free": false
      },
      "min_fee": 0.00,
      "shorter_rates": [
        {
          "name": "Flex",
          "price": 150.00,
          "min_stay": 1,
          "cancellation": [
            {
              "percent": 100,
              "at": "18:00:00"
            }
          ]
        }
      ]
    }
  },
  "fees": 0.00,
  "deposit": {
    "paid": 0.00,
    "applied": 0.00,
    "forfeited": 0.00,
    "refunded": 0.00
  },
  "history": [
    {
      "at": "2027-03-01T09:00",
      "action": "booked",
      "stays": [
        "2027-03-10/2027-03-13"
      ],
      "difference": 300.00,
      "fee": 0.00,
      "refund": 0.00
    }
  ]
}
