// Estimates the size of a population from several overlapping, incomplete lists of its members.

pub module

part tally, models
