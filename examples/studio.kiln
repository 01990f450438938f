# A small electric kiln. Temperatures are in Celsius, and rates in degrees an hour.
max_temperature 1,300
max_climb 300
max_cool 150
runaway 40  # Abort if the kiln is further than this from the setpoint.
lag 5  # Wait for the kiln while it trails the setpoint by more than this.
max_wait 10m  # Abort if it's behind for this long without a break.
