// A registry of owned names, in which a released name rests before anyone else can have it.

pub module

import ./name
import ./policy

pub type Name = name.Name
pub type Policy = policy.Policy
