# A pocket Inglenook, which suits four or five cars.
title Pocket Wharf
siding Spur 3 west of Gate
siding Quay 3 east of Gate
siding Crane 2 east of Gate
siding Shed 2 east of Gate
engine Spur
