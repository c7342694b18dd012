# daterange
A Stet package that writes dates and date ranges, such as "March 3–5", from a locale's patterns.
