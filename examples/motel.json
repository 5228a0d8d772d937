{
  "authorities": [
    {
      "name": "State", "percent": 6.25, "filing": "monthly",
      "exemption": {
        "after_nights": 30, "refunds_earlier_nights": true,
        "honors_agreements": true, "counts_company_rooms": true
      }
    },
    {
      "name": "Town", "percent": 4, "filing": "quarterly",
      "rate_changes": [{"on": "2027-02-01", "percent": 4, "per_night": 1.00}],
      "exemption": {
        "after_nights": 45, "refunds_earlier_nights": false,
        "honors_agreements": false, "counts_company_rooms": false
      }
    }
  ],
  "bookings": [
    {
      "guest": "Ann Lee", "room": "4", "check_in": "2027-01-04", "check_out": "2027-01-11",
      "rent": {"weekly": 350}, "paid_by": {"person": "Joan Lee"},
      "tax_collected": {"State": 21.88, "Town": 14.00}
    },
    {
      "guest": "Ann Lee", "room": "4", "check_in": "2027-01-11", "rent": {"weekly": 350},
      "room_changes": [{"on": "2027-01-20", "room": "9"}]
    },
    {
      "guest": "Bob Ortiz", "room": "2", "check_in": "2027-01-10", "check_out": "2027-01-28",
      "rent": {"nightly": 60}, "paid_by": {"company": "Acme Paving"}
    },
    {
      "guest": "Cy Webb", "room": "2", "check_in": "2027-01-28", "check_out": "2027-02-15",
      "rent": {"nightly": 60}, "paid_by": {"company": "Acme Paving"}
    },
    {
      "guest": "Dee Park", "room": "7", "check_in": "2027-01-25", "check_out": "2027-02-06",
      "rent": {"total": 600}
    }
  ],
  "agreements": [
    {
      "signed_by": {"person": "Dee Park"}, "signed_on": "2027-01-25",
      "check_in": "2027-01-25", "check_out": "2027-03-25"
    }
  ]
}
