part of catalog

// No two books have one name, so the only rows with a book's name are those that describe it.
proof fn losses_are_the_recorded_ones(books: [Book], table: [List<Text>]) {
  require are_described(books, table, table.size) and have_own_names(books)
  claim every book in books {
    every page in book.pages {
      page.is_lost == records_as_lost(table, book.name, page.label.leaf)
    }
  }
}
