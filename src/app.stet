// The state of the interface, and what the interviewer can do to it.

pub data App { selected: Size = 0 }
