// Filters a fiction archive's stories by their tags.

pub module
