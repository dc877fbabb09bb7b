# seasons
Splits evenly spaced readings into a trend, one or more repeating seasons and a remainder.
