// An allocator for memory with limited write endurance.

pub module
