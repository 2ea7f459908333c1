// How changes to a word of the page table change its entries.
part of page_table

proof fn flip_changes_one_entry(word: u32, page: Page, other: Page, bits: u32) {
  require bits <= entry_mask
  claim entry_in(word ^ (bits <<% shift_of(page)), other).bits()
    == entry_in(word, other).bits()
      ^ (if shift_of(other) == shift_of(page) { bits } else { 0 }) by bits
}

proof fn flipped(before: PageTable, after: PageTable, page: Page, bits: u32) {
  require bits <= entry_mask, before.covers(page), after.words.size == before.words.size
  require every at, word in before.words {
    after.words[at] == if at == word_of(page) { word ^ (bits <<% shift_of(page)) } else { word }
  }

  claim after.entry(page).bits() == before.entry(page).bits() ^ bits
  claim every other: Page { other == page or after.entry(other) == before.entry(other) }

  word = before.words[word_of(page)]
  flip_changes_one_entry(word, page, page, bits)
  prove every other: Page { other == page or after.entry(other) == before.entry(other) } by {
    flip_changes_one_entry(word, page, other, bits)
  }
}

proof fn touching_is_a_flip(word: u32, page: Page) {
  claim word | (just_touched.bits() <<% shift_of(page))
    == word ^ ((entry_in(word, page).bits() ^ just_touched.bits()) <<% shift_of(page)) by bits
}

// The bits of a word that decide its entries' places.
spec fn places_in(word: u32) -> u32 {
  opaque
  (word & 0xcccc_cccc) | (word & 0x2222_2222 & ~(word >> 1) & ~(word >> 2))
}

proof fn same_place(word: u32, other: u32, page: Page) {
  require places_in(word) == places_in(other)
  claim entry_in(word, page).place() == entry_in(other, page).place()

  (a, b) = (entry_in(word, page).bits(), entry_in(other, page).bits())
  prove a & place_bits == b & place_bits by bits
}

spec fn PageTable.has_words_like(self, other: PageTable) -> Bool {
  @words.size == other.words.size
    and every at, word in @words { places_in(word) == places_in(other.words[at]) }
}

proof fn like_words_have_same_places(table: PageTable, other: PageTable) {
  require table.has_words_like(other)
  claim table.has_places_of(other)

  prove every page: Page { table.place(page) == other.place(page) } by {
    if table.covers(page) {
      same_place(table.words[word_of(page)], other.words[word_of(page)], page)
    }
  }
}

spec fn hit_mark(page: Page) -> u32 { (referenced_bit | touched_bit) <<% shift_of(page) }

proof fn read_place(table: PageTable, page: Page) {
  require table.covers(page)

  spec place = (table.words[word_of(page)] >> shift_of(page)) & place_bits
  claim (place == in_memory) == (table.place(page) is :memory)
  claim (place == watched) == (table.place(page) is :window)
  claim hit_mark(page) != 0
}

// A word without the bits that a hit may set.
spec fn without_hits(word: u32) -> u32 {
  opaque
  are_in_memory = (word >> 2) & (word >> 3) & 0x1111_1111
  word & ~(are_in_memory | (are_in_memory <<% 1))
}

spec fn PageTable.differs_by_hits(self, other: PageTable) -> Bool {
  @words.size == other.words.size
    and every at, word in @words { without_hits(word) == without_hits(other.words[at]) }
}

proof fn a_hit_moves_nothing(table: PageTable, page: Page) {
  require table.covers(page)

  spec word = table.words[word_of(page)]
  claim if table.place(page) is :memory {
    without_hits(word | hit_mark(page)) == without_hits(word)
  }

  read_place(table, page)
}

proof fn same_entry_or_hit(word: u32, other: u32, page: Page) {
  require without_hits(word) == without_hits(other)
  claim entry_in(word, page) == entry_in(other, page)
    or (word >> shift_of(page)) & (other >> shift_of(page)) & place_bits == in_memory
}

proof fn hits_move_nothing(table: PageTable, other: PageTable) {
  require table.differs_by_hits(other)
  claim every page: Page {
    table.entry(page) == other.entry(page)
      or (table.place(page) is :memory and other.place(page) is :memory)
  } by {
    if table.covers(page) {
      same_entry_or_hit(table.words[word_of(page)], other.words[word_of(page)], page)
      read_place(table, page)
      read_place(other, page)
    }
  }
}
