// The pages that a layer will look at next when it has to swap one out.
//
// While the window is open, it holds their entries, and the page table only says that they're
// watched. So a touch of one can't pass for a hit, and until there is one, the layer's next victims
// are known.
import ./page_table { Entry, PageTable, max_watched }
import ./pages { Page }
import ./roster { Roster, are_distinct }

pub type Window {
  pub readonly size: Int where 0 <= it <= max_watched = 0,
  pub readonly pages: [Page; max_watched] = [Page(0); max_watched],
  pub readonly entries: [Entry; max_watched] = [page_table.unused; max_watched],
  pub readonly watched: ProofOnly<Roster> = proof_only(Roster.of([])),
}
  claim @watched.pages.size == @size
  claim every at in 0..@size {
    @watched.pages[at] == @pages[at]
      and @entries[at].fits()
      and @entries[at].place() is :memory | :host_swap
  }

pub spec fn Window.has(self, page: Page) -> Bool { @watched.has(page) }

pub spec fn Window.entry(self, page: Page) -> Entry {
  if @has(page) { @entries[@watched.position(page)] } else { page_table.unused }
}

pub spec fn Window.is_marked_in(self, table: PageTable) -> Bool {
  every page: Page {
    if @has(page) { table.entry(page) == page_table.while_watched }
  }
}

// Whether the window took its entries from `before`, and that's the only change to the table.
pub spec fn Window.came_from(self, before: PageTable, after: PageTable) -> Bool {
  after.size() == before.size() and every page: Page {
    if @has(page) {
      @entry(page) == before.entry(page) and after.entry(page) == page_table.while_watched
    } else {
      after.entry(page) == before.entry(page)
    }
  }
}

pub fn Window.new() -> Window { Window {} }

pub inline fn Window.is_open(self) -> Bool { @size > 0 }

// Watches pages that are all different, as far as the first that's already watched.
pub inline fn Window.open(edit self, pages: [Page], edit table: PageTable) {
  require not @is_open()
  proved require are_distinct(pages)
  proved require every page in pages { table.entry(page).has_frame() }
  claim @size <= pages.size and every at in 0..@size { @pages[at] == pages[at] }
  claim @came_from(old table, table)

  @pages[..pages.size].copy_from(pages)
  table.get_all(@pages, pages.size, edit @entries)
  @size = @entries[..pages.size].find_where(Entry.is_watched) else pages.size
  @watched = proof_only(Roster.of(@pages[..@size]))
  table.toggle_watch(@pages, @entries, @size)
}

// Watches one more page, or returns false if it's already watched.
pub inline fn Window.add(edit self, page: Page, edit table: PageTable) -> Bool {
  proved require @is_marked_in(table)
  proved require table.place(page) is :memory or table.entry(page) == page_table.while_watched
  claim table.size() == old table.size()
  claim every other: Page {
    table.entry(other)
      == if other == page { page_table.while_watched } else { old table.entry(other) }
  }

  claim result == (old table.place(page) is :memory)
  claim if result {
    @watched == old @watched.with_page_at(old @size, page)
      and @entries == old @entries.with_item_at(old @size, old table.entry(page))
  } else {
    identical(self, old self)
  }

  entry = table.watch(page)
  if entry.is_watched() { return false }
  (@pages[@size], @entries[@size]) = (page, entry)
  @watched = proof_only(@watched.with_page_at(@size, page))
  @size += 1
  true
}

// Gives the pages their entries back. The layer has got past the first `passed` of them.
pub inline fn Window.close(
  edit self,
  passed: Int,
  edit table: PageTable,
  change: fn(Entry) -> Entry,
) {
  proved require @is_marked_in(table)
  proved require every at in 0..@size { change(@entries[at]).fits() }
  claim not @is_open() and table.size() == old table.size()
  claim every page: Page {
    at = old @watched.position(page)
    entry = (old self).entry(page)
    table.entry(page)
      == if at < 0 { old table.entry(page) } else if at < passed { change(entry) } else { entry }
  }

  for edit entry in @entries[..passed] { entry = change(entry) }
  table.toggle_watch(@pages, @entries, @size)
  @size = 0
  @watched = proof_only(Roster.of([]))
}
