# kiln

Runs ramp-and-hold firing schedules on a kiln controller whose setpoint register is a half float.
