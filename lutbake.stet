// Checks and applies three-dimensional color tables, and bakes a stack of them into one, for any
// picture or for some footage. The calls are exported by the modules that this one imports, apart
// from padding.stet, which is here so that a release proves its claim.

// A panic would end the grading tool, so a release has to rule them all out.
must not panic

import ./baking
import ./comparing
import ./footage_baking
import ./padding
import ./pixels
import ./tables

pub type Table = tables.Table
