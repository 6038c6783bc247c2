# regrid
A Stet package that moves integer amounts from one grid of depth layers to another, without losing a unit.
