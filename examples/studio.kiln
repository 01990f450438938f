# A small electric kiln. Temperatures are in Celsius, and rates in degrees an hour.
max_temperature 1,300
max_climb 300
max_cool 150
runaway 40  # Abort if the kiln is further than this from the setpoint.
