// Grades sewing patterns: makes any size of a garment from the one that was drawn.

pub module
