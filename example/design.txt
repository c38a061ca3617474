# Heating must pass through idle before cooling.
Off -> Idle
Idle -> Heating, Cooling
Heating, Cooling -> Idle
Heating -> Fault

# The power button always works.
* -> Off
