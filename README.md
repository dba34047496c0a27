# nightnoise

A library for C++ that flies a night's departures over a town, and reports how often each neighborhood is disturbed.
