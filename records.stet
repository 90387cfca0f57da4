// Reads records, such as the atoms of a PDB, mmCIF or XYZ file: a few numbers from each line.

part of doubles

pub type Field = layouts.Field
pub type Layout = layouts.Layout
pub type BadLayout = layouts.BadLayout
