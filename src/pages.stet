// The units that memory is counted and addressed in.

pub const page_bytes = 4096

// Pages are numbered with 32 bits, which keeps the tables small and reaches almost 16 TiB.
pub const max_pages = 0xffff_ffff

pub type Pages = Int where 0 <= it <= max_pages
