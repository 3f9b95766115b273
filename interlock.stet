// Evaluates a matrix of causes against protective effects.

pub module

import ./matrix

pub type Mark = matrix.Mark
pub type Intersection = matrix.Intersection
pub type MatrixError = matrix.MatrixError
