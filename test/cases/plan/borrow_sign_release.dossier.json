{
  "club": "Northbridge",
  "as_of": "2026-09-01",
  "associations": {"England": ["Northbridge", "Eastham"], "Wales": ["Aberlas"], "France": ["Valmont"]},
  "players": [
    {"name": "Tom Hale", "born": "1998-04-12", "registrations": [{"club": "Northbridge", "from": "2008-07-01"}]},
    {"name": "Rui Matos", "born": "1998-03-01", "registrations": [{"club": "Valmont", "from": "2010-07-01", "to": "2023-06-30"}, {"club": "Northbridge", "from": "2023-07-01"}]},
    {"name": "Jo Lind", "born": "1999-05-05", "registrations": [{"club": "Valmont", "from": "2012-07-01"}], "loans": [{"club": "Northbridge", "from": "2026-07-01", "to": "2027-06-30"}]},
    {"name": "Nuno Faria", "born": "2001-10-09", "registrations": [{"club": "Valmont", "from": "2016-07-01"}]},
    {"name": "Ivo Serra", "born": "2000-02-02", "registrations": [{"club": "Valmont", "from": "2015-07-01", "to": "2027-06-30"}]}
  ],
  "competitions": [
    {"name": "League", "limits": {"places": 4, "reserved": 1}, "training": {"associations": ["England", "Wales"], "to_age": 21, "window": "birthdays", "days": 1095, "loans_count_for": "parent"}, "exemptions": [{"born_from": "2005-01-01"}], "list": ["Tom Hale", "Jo Lind", "Rui Matos"]},
    {"name": "Cup", "limits": {"places": 3, "reserved": 1}, "training": {"associations": ["England"], "from_age": 15, "to_age": 21, "window": "birthdays", "days": 1095, "loans_count_for": "borrower"}, "list": ["Tom Hale", "Jo Lind", "Rui Matos", "Nuno Faria"]}
  ]
}
