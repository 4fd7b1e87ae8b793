{"hotels": [
  {
    "id": "alfama-inn",
    "city": "Lisbon",
    "rooms": [
      {"id": "double", "sleeps": 2, "rates": [
        {"first": "2027-03-01", "last": "2027-03-04", "price": 7000, "available": 4},
        {"first": "2027-03-05", "last": "2027-03-06", "price": 9500, "available": 2, "min_stay": 2},
        {"first": "2027-03-07", "last": "2027-03-31", "price": 7000, "available": 4}
      ]},
      {"id": "family", "sleeps": 4, "max_adults": 3, "extra_adult": 2500, "rates": [
        {"first": "2027-03-01", "last": "2027-03-31", "price": 12000, "available": 1}
      ]}
    ],
    "child_charges": [{"from_age": 3, "price": 1000}, {"from_age": 12, "price": 2000}],
    "free_nights": [{"nth": 3, "first": "2027-03-01", "last": "2027-03-20"}],
    "fees": [{"name": "city tax", "amount": 400, "per": "adult_night"}]
  },
  {
    "id": "baixa-rooms",
    "city": "Lisbon",
    "rooms": [
      {"id": "twin", "sleeps": 2, "rates": [
        {"first": "2027-03-01", "last": "2027-03-27", "price": 6000, "available": 6},
        {"first": "2027-03-28", "last": "2027-03-28", "price": 8000, "available": 6, "no_arrival": true, "no_departure": true},
        {"first": "2027-03-29", "last": "2027-03-31", "price": 6000, "available": 6}
      ]}
    ],
    "fees": [{"name": "cleaning", "amount": 1500, "per": "room"}]
  }
]}
