{
  "club": "Northbridge",
  "as_of": "2026-09-01",
  "associations": {
    "England": ["Northbridge", "Eastham"],
    "Wales": ["Aberlas"],
    "France": ["Valmont"],
    "Portugal": ["Porto Velho"]
  },
  "players": [
    {"name": "Tom Hale", "born": "1998-04-12",
     "registrations": [{"club": "Northbridge", "from": "2008-07-01"}]},
    {"name": "Josh Okafor", "born": "2001-11-03",
     "registrations": [{"club": "Northbridge", "from": "2019-07-01"}],
     "loans": [{"club": "Porto Velho", "from": "2021-07-01", "to": "2023-06-30"}]},
    {"name": "Dan Reeve", "born": "1996-02-29",
     "registrations": [{"club": "Eastham", "from": "2011-07-01", "to": "2020-06-30"},
                       {"club": "Northbridge", "from": "2020-07-01"}]},
    {"name": "Owen Pryce", "born": "1999-09-21",
     "registrations": [{"club": "Aberlas", "from": "2013-07-01", "to": "2023-06-30"},
                       {"club": "Northbridge", "from": "2023-07-01"}]},
    {"name": "Rui Matos", "born": "1997-06-05",
     "registrations": [{"club": "Porto Velho", "from": "2012-07-01", "to": "2022-06-30"},
                       {"club": "Northbridge", "from": "2022-07-01"}]},
    {"name": "Luc Perrin", "born": "2000-01-17",
     "registrations": [{"club": "Valmont", "from": "2015-07-01", "to": "2024-06-30"},
                       {"club": "Northbridge", "from": "2024-07-01"}]},
    {"name": "Théo Marchal", "born": "2006-03-30",
     "registrations": [{"club": "Valmont", "from": "2020-07-01", "to": "2025-06-30"},
                       {"club": "Northbridge", "from": "2025-07-01"}]},
    {"name": "Kai Mensah", "born": "2008-08-14",
     "registrations": [{"club": "Eastham", "from": "2018-07-01", "to": "2024-06-30"},
                       {"club": "Northbridge", "from": "2024-07-01"}]},
    {"name": "Sam Birch", "born": "2007-05-02",
     "registrations": [{"club": "Northbridge", "from": "2024-07-01"}],
     "loans": [{"club": "Eastham", "from": "2026-08-01", "to": "2027-05-31"}]},
    {"name": "Nuno Faria", "born": "2001-10-09",
     "registrations": [{"club": "Porto Velho", "from": "2016-07-01"}]},
    {"name": "Ben Carver", "born": "2001-12-01",
     "registrations": [{"club": "Eastham", "from": "2015-07-01"}]}
  ],
  "competitions": [
    {
      "name": "League",
      "limits": {"places": 7, "reserved": 4},
      "training": {
        "associations": ["England", "Wales"],
        "to_age": 21,
        "window": "seasons",
        "days": 1095,
        "loans_count_for": "parent"
      },
      "exemptions": [{"born_from": "2005-01-01"}],
      "list": ["Tom Hale", "Josh Okafor", "Dan Reeve", "Owen Pryce", "Rui Matos", "Luc Perrin",
               "Théo Marchal", "Kai Mensah"]
    },
    {
      "name": "European Cup",
      "limits": {"places": 8, "reserved": 4, "reserved_for_club_trained": 2},
      "training": {
        "associations": ["England"],
        "from_age": 15,
        "to_age": 21,
        "window": "seasons",
        "days": 1095,
        "entire_seasons": {"count": 3, "from": "08-15", "to": "05-25"},
        "loans_count_for": "borrower"
      },
      "exemptions": [{"born_from": "2005-01-01", "unbroken_days_at_club": 730, "from_age": 15}],
      "list": ["Tom Hale", "Josh Okafor", "Dan Reeve", "Owen Pryce", "Rui Matos", "Luc Perrin",
               "Théo Marchal", "Kai Mensah"]
    }
  ]
}
