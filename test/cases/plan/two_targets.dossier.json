{
  "club": "Northbridge",
  "as_of": "2026-09-01",
  "associations": {"England": ["Northbridge", "Eastham"], "Wales": ["Aberlas"], "France": ["Valmont"]},
  "players": [
    {"name": "Tom Hale", "born": "1998-04-12", "registrations": [{"club": "Northbridge", "from": "2008-07-01"}]},
    {"name": "Dan Reeve", "born": "1998-03-01", "registrations": [{"club": "Eastham", "from": "2010-07-01", "to": "2023-06-30"}, {"club": "Northbridge", "from": "2023-07-01"}]},
    {"name": "Rui Matos", "born": "1998-03-01", "registrations": [{"club": "Valmont", "from": "2010-07-01", "to": "2023-06-30"}, {"club": "Northbridge", "from": "2023-07-01"}]},
    {"name": "Luc Perrin", "born": "1998-03-01", "registrations": [{"club": "Valmont", "from": "2010-07-01", "to": "2023-06-30"}, {"club": "Northbridge", "from": "2023-07-01"}]},
    {"name": "Owen Pryce", "born": "1998-03-01", "registrations": [{"club": "Aberlas", "from": "2010-07-01", "to": "2023-06-30"}, {"club": "Northbridge", "from": "2023-07-01"}]},
    {"name": "Nuno Faria", "born": "2001-10-09", "registrations": [{"club": "Valmont", "from": "2016-07-01"}]},
    {"name": "Ivo Serra", "born": "2000-02-02", "registrations": [{"club": "Valmont", "from": "2015-07-01", "to": "2027-06-30"}]}
  ],
  "competitions": [
    {"name": "League", "limits": {"places": 6, "reserved": 3}, "training": {"associations": ["England", "Wales"], "to_age": 21, "window": "birthdays", "days": 1095, "loans_count_for": "parent"}, "exemptions": [{"born_from": "2005-01-01"}], "list": ["Tom Hale", "Dan Reeve", "Rui Matos", "Luc Perrin", "Owen Pryce"]},
    {"name": "Cup", "limits": {"places": 6, "reserved": 2, "reserved_for_club_trained": 1}, "training": {"associations": ["England"], "from_age": 15, "to_age": 21, "window": "birthdays", "days": 1095, "loans_count_for": "borrower"}, "list": ["Tom Hale", "Dan Reeve", "Rui Matos", "Luc Perrin", "Owen Pryce"]}
  ]
}
