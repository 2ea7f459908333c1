// The units that memory is counted and addressed in.

pub const page_bytes = 4096

// Pages are numbered with 32 bits, which keeps the tables small and reaches almost 16 TiB.
pub const max_pages = 0xffff_ffff

pub type Pages = Int where 0 <= it <= max_pages

// A page of a workload's data, which the guest keeps in a frame or in its swap.
pub type Page = distinct u32

// A page of what the guest takes to be its physical memory, though the host may have swapped it.
pub type Frame = distinct u32

// A large guest's tables don't fit in the cache, so loops prefetch this many entries ahead.
pub const lookahead = 24
