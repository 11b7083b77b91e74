{
  "rates": [
    {
      "name": "Flex", "first": "2027-03-01", "last": "2027-06-30", "price": 150.00,
      "cancellation": [{ "percent": 100, "days_before": 1, "at": "18:00" }]
    },
    {
      "name": "Saver", "first": "2027-03-01", "last": "2027-03-31", "price": 100.00, "min_stay": 3,
      "cancellation": [{ "percent": 50, "days_before": 7 }, { "percent": 100, "days_before": 1 }]
    }
  ],
  "offers": [{ "name": "4 for 3", "first": "2027-03-01", "last": "2027-03-31", "nth": 4 }]
}
