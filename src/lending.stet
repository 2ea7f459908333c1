// Lends the memory that a guest is due, but doesn't hold, to the guests that need it.
import ./pages { Pages, max_pages }

// The room to grow that a guest keeps when it lends. With none, it would run out in every tick.
pub type Headroom = Int where 1 <= it <= max_pages

pub fn default_headroom(memory: Pages) -> Headroom {
  require memory >= 1

  memory.ceil_div(32)
}
