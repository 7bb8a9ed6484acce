2027-01-04 09:00 dose 1.5 g KNO3
2027-01-05 09:00 dose 10 mL Trace Mix
2027-01-07 20:00 top-up 3 L
2027-01-10 10:00 dose 1.5 g KNO3   # replayed after the change below
2027-01-10 10:00 change 50% tap
2027-01-17 10:00 change 30 L RO
