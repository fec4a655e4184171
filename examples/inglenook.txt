# Alan Wright's classic. The headshunt takes the engine and three cars.
title Inglenook Sidings
siding Headshunt 4 west of Throat
siding Goods 5 east of Throat
siding Coal 3 east of Throat
siding Cattle 3 east of Throat
engine Headshunt
