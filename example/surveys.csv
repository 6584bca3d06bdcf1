date,sightings
2027-01-04,jan-am.csv
2027-01-04,jan-pm.csv
2027-01-18,murky.csv
2027-02-01,sightings.csv
