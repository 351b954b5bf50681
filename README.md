# wearheap

An allocator for memory with limited write endurance. SPEC.md says what it's for, and NOTES.md has its rules.
