# A busy weekend, from Friday noon to Sunday evening.
# Lengths are in meters, and levels are measured up from the tank's floor.
diameter     2
height       1.8
start_level  1.5
supply_level 3      # the surface of the spring box

start_hour 12

# Head in meters, then refill in liters an hour
refill 1  290
refill 2  410
refill 3  500

# How many hours there are, then the liters wanted in each
hours 54
demand  100  100  150  250  400  600  800  900  700  500  250  100   # Friday, from noon
demand   40   20   20   20   40  150  600 1300 1600 1200  700  500   # Saturday morning
demand  600  500  400  450  700 1200 1600 1500 1100  700  350  120   # Saturday, from noon
demand   40   20   20   20   40  150  600 1300 1700 1400  900  500   # Sunday morning
demand  300  200  100  100   50   50                                 # Sunday, from noon
