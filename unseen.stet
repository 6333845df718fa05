// Estimates the size of a population from several overlapping, incomplete lists of its members.
// fitting/README.md shows how a fit passes through the files.

pub module

part tally, models, rivals, screening, estimates, fits, ranking, reports, doubts, wording

import unicode
import ./fitting/designs
import ./fitting/groups as grouping
import ./fitting/identify
import ./fitting/identify_variation
import ./fitting/loglinear { NotConverged }
import ./fitting/profile
