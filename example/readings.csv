site,depth,time,temperature
North Reef,3,2019-01-15,28.1
North Reef,3,2019-02-15,28.4
North Reef,3,2019-03-15,27.9
North Reef,3,2019-04-15,26.8
North Reef,3,2019-05-15,25.3
North Reef,3,2019-06-15,24.0
North Reef,3,2019-07-15,23.2
North Reef,3,2019-08-15,23.5
North Reef,3,2019-09-15,24.4
North Reef,3,2019-10-15,25.6
North Reef,3,2019-11-15,26.7
North Reef,3,2019-12-15,27.6
North Reef,3,2024-03-01,28.2
North Reef,3,2024-03-02,28.6
North Reef,3,2024-03-03,28.9
North Reef,3,2024-03-04,29.1
North Reef,3,2024-03-05,29.4
North Reef,3,2024-03-06,29.6
North Reef,3,2024-03-07,29.3
North Reef,3,2024-03-08,29.8
North Reef,3,2024-03-09,30.0
North Reef,3,2024-03-10,30.1
North Reef,3,2024-03-11,30.3
North Reef,3,2024-03-12,30.2
North Reef,3,2024-03-13,30.5
North Reef,3,2024-03-14,30.6
South Reef,5,2019-01-15,26.9
South Reef,5,2019-02-15,27.2
South Reef,5,2019-03-15,26.7
South Reef,5,2019-04-15,25.6
South Reef,5,2019-05-15,24.1
South Reef,5,2019-06-15,22.8
South Reef,5,2019-07-15,22.0
South Reef,5,2019-08-15,22.3
South Reef,5,2019-09-15,23.2
South Reef,5,2019-10-15,24.4
South Reef,5,2019-11-15,25.5
South Reef,5,2019-12-15,26.4
South Reef,5,2024-03-01,27.0
South Reef,5,2024-03-02,27.3
South Reef,5,2024-03-03,27.5
South Reef,5,2024-03-04,27.4
South Reef,5,2024-03-07,-9999
South Reef,5,2024-03-08,27.9
South Reef,5,2024-03-09,28.1
South Reef,5,2024-03-10,28.0
South Reef,5,2024-03-11,28.3
South Reef,5,2024-03-12,28.4
South Reef,5,2024-03-13,28.6
South Reef,5,2024-03-14,28.7
