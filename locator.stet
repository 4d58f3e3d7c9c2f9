// Works out where a toy robot is on a patterned playmat, from its moves and its sensor's readings.

pub module

import ./mat

pub type Cell = mat.Cell
pub type Color = mat.Color
pub type Mat = mat.Mat
pub type MatError = mat.MatError
