// The pages that a layer will look at next when it has to swap one out.
//
// While the window is open, it holds their entries, and the page table only says that they're
// watched. So a touch of one can't pass for a hit, and until there is one, the layer's next victims
// are known.
import ./page_table { Entry, PageTable, max_watched }
import ./pages { Page }

pub type Window {
  pub readonly size: Int where 0 <= it <= max_watched = 0,
  pub readonly pages: [Page; max_watched] = [Page(0); max_watched],
  pub readonly entries: [Entry; max_watched] = [page_table.unused; max_watched],
}

pub fn Window.new() -> Window { Window {} }

pub inline fn Window.is_open(self) -> Bool { @size > 0 }

// Watches pages that are all different, as far as the first that's already watched.
pub inline fn Window.open(edit self, pages: [Page], edit table: PageTable) {
  require not @is_open()

  @pages[..pages.size].copy_from(pages)
  table.get_all(@pages, pages.size, edit @entries)
  @size = @entries[..pages.size].find_where(Entry.is_watched) else pages.size
  table.toggle_watch(@pages, @entries, @size)
}

// Watches one more page, or returns false if it's already watched.
pub inline fn Window.add(edit self, page: Page, edit table: PageTable) -> Bool {
  entry = table.watch(page)
  if entry.is_watched() { return false }
  (@pages[@size], @entries[@size]) = (page, entry)
  @size += 1
  true
}

// Gives the pages their entries back. The layer has got past the first `passed` of them.
pub inline fn Window.close(
  edit self,
  passed: Int,
  edit table: PageTable,
  change: fn(Entry) -> Entry,
) {
  for edit entry in @entries[..passed] { entry = change(entry) }
  table.toggle_watch(@pages, @entries, @size)
  @size = 0
}
