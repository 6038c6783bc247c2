// Moves integer amounts from one grid of layers to another, without losing a unit.

pub module

import ./grid

pub type Grid = grid.Grid
pub type GridError = grid.GridError
