# A loop lets the engine run round its cars, to serve sidings that face both ways.
title Miller's Loop
siding Branch 2 west of Bridge
siding Dairy 2 east of Bridge
track Platform 2 from Bridge to Crossing
track Loop 2 from Bridge to Crossing
siding Mill 2 west of Crossing
siding Neck 2 east of Crossing
engine Branch
