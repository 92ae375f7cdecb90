#!/bin/sh
# Sets up a five-day season on a running server, as its manager, and prints the season's id.
set -e
url=${URL:-http://127.0.0.1:8080}

# post PATH FIELD BODY prints one text field of the reply.
post() {
  reply=$(curl -sS --fail-with-body "$url$1" ${token:+--oauth2-bearer "$token"} --json "$3") \
    || { echo "$reply" >&2; exit 1; }
  echo "$reply" | sed -E "s/.*\"$2\":\"([^\"]*)\".*/\1/"
}

token=
token=$(post /login token "{\"name\": \"${MANAGER_NAME:?}\", \"password\": \"${MANAGER_PASSWORD:?}\"}")

river=$(post /orchards id '{"name": "River Block", "mean_mm": 76, "spread_mm": 6, "drift_mm": 4,
  "fancy_percent": 60, "choice_percent": 30}')
ridge=$(post /orchards id '{"name": "Windy Ridge", "mean_mm": 68, "spread_mm": 8, "drift_mm": 5,
  "fancy_percent": 30, "choice_percent": 55}')

grocer=$(post /buyers id '{"name": "Corner Grocer", "carton_price": 24,
  "carton": {"grade": "fancy", "count": 88, "min_mm": 70, "max_mm": 78, "max_off_size": 9}}')
harbour=$(post /buyers id '{"name": "Harbour Export", "carton_price": 32,
  "carton": {"grade": "fancy", "count": 56, "min_mm": 80, "max_mm": 92, "max_off_size": 8}}')
schools=$(post /buyers id '{"name": "School Lunches", "carton_price": 18,
  "carton": {"grade": "choice", "count": 113, "min_mm": 60, "max_mm": 76, "max_off_size": 20}}')

post /seasons id '{
  "name": "Navel week",
  "days": [
    {"orchard": "'"$river"'", "oranges": 2000},
    {"orchard": "'"$ridge"'", "oranges": 2500},
    {"orchard": "'"$river"'", "oranges": 3000},
    {"orchard": "'"$river"'", "oranges": 3000},
    {"orchard": "'"$ridge"'", "oranges": 2000}
  ],
  "orders": [
    {"buyer": "'"$grocer"'", "cartons": 7, "last_day": 2, "bonus": 40},
    {"buyer": "'"$schools"'", "cartons": 16, "bonus": 60},
    {"buyer": "'"$grocer"'", "cartons": 18, "first_day": 3, "bonus": 80},
    {"buyer": "'"$harbour"'", "cartons": 12, "first_day": 4, "bonus": 150}
  ]
}'
