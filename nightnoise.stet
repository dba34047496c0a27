// Flies a night's departures over a town, and reports what its neighborhoods hear.
