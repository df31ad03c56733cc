{
  "category": "other",
  "quote": 1850,
  "parts": [
    {"name": "Mayor's email", "review": {"attorney": "9h"}, "pages": {"paper": 900}},
    {"name": "Deputy's email", "review": {"attorney": "4h"}, "pages": {"paper": 300}},
    {"name": "Contracts", "search": {"clerical": "3h 10m"}, "pages": {"paper": 150, "color": 40}}
  ],
  "shared_searches": [
    {
      "name": "Mail archive",
      "parts": ["Mayor's email", "Deputy's email"],
      "search": {"professional": "7.5h"}
    }
  ]
}
