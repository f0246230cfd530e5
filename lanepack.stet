// A sequence of operations that each occupy some lanes, packed into the earliest possible layers.

pub module
