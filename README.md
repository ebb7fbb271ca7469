# timespan
A Stet package that reads and prints written durations, and keeps calendar months and days apart from exact time.
