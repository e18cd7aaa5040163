// A registry of owned names, in which a released name rests before anyone else can have it.

pub module

import ./policy

pub type Policy = policy.Policy
