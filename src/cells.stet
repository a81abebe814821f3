// Reads the lists of leaves in a catalog's cells, such as "i-iv 1-48 12a".
part of catalog

// Returns the leaf that a sheet is inserted after.
fn host_of(sheet: Leaf) -> Leaf { Leaf { ..sheet, letter: none } }

fn check_leaf_count(count: Int) {
  if count > max_leaves { fail Problem.too_many_leaves }
}

// A range of numbered leaves leaves out the sheets among them, and one of sheets has only sheets.
spec fn is_between(first: Leaf, leaf: Leaf, last: Leaf) -> Bool {
  leaf.numbering == first.numbering
    and first.number <= leaf.number <= last.number
    and match (first.letter, leaf.letter, last.letter) {
      (none, none, none) => true
      (some(low), some(letter), some(high)) => low <= letter <= high and letter is not 'r' | 'v'
      else => false
    }
}

spec fn are_rising(leaves: [Leaf]) -> Bool {
  every later in 0..leaves.size {
    every earlier in 0..later { leaves[earlier].number <= leaves[later].number }
  }
}

// Returns no leaves if the two can't be the ends of a range.
fn leaves_between(first: Leaf, last: Leaf) -> List<Leaf> {
  claim if succeeds and not result.is_empty() {
    every leaf: Leaf { result.has(leaf) == is_between(first, leaf, last) }
  }

  claim if succeeds { are_rising(result) }

  if first.numbering != last.numbering { return [] }

  var leaves = List<Leaf>()
  match (first.letter, last.letter) {
    (none, none) => {
      check_leaf_count(last.number - first.number + 1)
      for number in first.number..=last.number { leaves.push(Leaf { ..first, number }) }
    }
    (some(low), some(high)) if first.number == last.number => for letter in low..=high {
      if labels.can_mark_sheet(letter) { leaves.push(Leaf { ..first, letter: Letter(letter) }) }
    }
    else => {}
  }

  leaves
}

spec fn is_in_range(item: Str, leaf: Leaf) -> Bool {
  opaque
  (from, to) = item.cut('-')
  not item.is_empty()
    and labels.parse_leaf(from) is some(first)
    and labels.parse_leaf(to else from) is some(last)
    and is_between(first, leaf, last)
}

// Expands 7, 1-48, i-iv or 12a-12c.
fn parse_range(item: Str) -> List<Leaf>? {
  require not item.is_empty()
  claim if succeeds and result is some(leaves) {
    are_rising(leaves) and every leaf: Leaf { leaves.has(leaf) == is_in_range(item, leaf) }
  }

  (from, to) = item.cut('-')

  // A range is also too long if its end has too many digits to be read as a leaf.
  if from.parse_size_clamped() is some(start) and to?.parse_size_clamped() is some(end) {
    check_leaf_count(end - start + 1)
  }

  first = try labels.parse_leaf(from)
  last = try labels.parse_leaf(to else from)
  leaves = leaves_between(first, last)
  if leaves.is_empty() { none } else { leaves }
}

const item_separators = ascii_set(" \t\r\n,;")

// A word processor may have turned the hyphens into dashes.
fn items_of(cell: Str) -> List<Text> {
  cell.replace("–", "-").split_in(item_separators).map(item => copy item)
}

// The cell names this leaf, by itself or in a range.
pub spec fn lists(cell: Str, leaf: Leaf) -> Bool {
  opaque
  cell.size <= Size.max_items() and any item in items_of(cell) { is_in_range(item, leaf) }
}

// The first leaf is in an earlier item of the cell than the second, or is lower in the same range.
spec fn is_listed_before(cell: Str, first: Leaf, second: Leaf) -> Bool {
  opaque
  if cell.size > Size.max_items() { return false }
  items = items_of(cell)
  any later in 0..items.size {
    is_in_range(items[later], second) and any earlier in 0..=later {
      is_in_range(items[earlier], first) and (earlier < later or first.number <= second.number)
    }
  }
}

spec fn are_in_listed_order(leaves: [Leaf], cell: Str) -> Bool {
  every later in 0..leaves.size {
    every earlier in 0..later { is_listed_before(cell, leaves[earlier], leaves[later]) }
  }
}

fn parse_leaves(cell: Str) -> List<Leaf> {
  claim if succeeds { are_in_listed_order(result, cell) }
  claim if succeeds { result.size <= 100_000 }
  claim if succeeds {
    every leaf: Leaf { result.has(leaf) == lists(cell, leaf) }
  }

  var leaves = List<Leaf>()
  items = items_of(cell)
  for at, item in items {
    invariant every leaf: Leaf {
      leaves.has(leaf) == any done in 0..at { is_in_range(items[done], leaf) }
    }

    invariant are_in_listed_order(leaves, cell)

    if item.is_empty() { continue }
    range = parse_range(item) else fail Problem.bad_range(item)
    prove every leaf in range { is_in_range(items[at], leaf) }
    prove every first in leaves {
      every second in range { is_listed_before(cell, first, second) }
    }

    prove are_in_listed_order(range, cell)
    leaves.append(range)
    check_leaf_count(leaves.size)
  }

  leaves
}

// Splits an item such as 20-24:r into its range and its side, if it has one.
fn cut_side(item: Str) -> (Str, Side?) {
  if item.strip_suffix(":r") is some(range) { return (range, :front) }
  if item.strip_suffix(":v") is some(range) { return (range, :back) }
  (item, none)
}

// Returns one side of each leaf, or both if none is given.
fn sides_of(leaves: [Leaf], only: Side?) -> List<Label> {
  claim every label: Label {
    result.has(label) == (leaves.has(label.leaf) and (only is none or only == label.side))
  }

  var pages = List<Label>()
  for leaf in leaves {
    if only != :back { pages.push(Label { leaf, side: :front }) }
    if only != :front { pages.push(Label { leaf, side: :back }) }
  }

  pages
}

// The item's range has the page's leaf, and the item doesn't name the other side.
spec fn is_marked_by(item: Str, label: Label) -> Bool {
  opaque
  if item.strip_suffix(":r") is some(range) {
    label.side is :front and is_in_range(range, label.leaf)
  } else if item.strip_suffix(":v") is some(range) {
    label.side is :back and is_in_range(range, label.leaf)
  } else {
    is_in_range(item, label.leaf)
  }
}

// Some item of the cell marks this page.
pub spec fn marks(cell: Str, label: Label) -> Bool {
  opaque
  cell.size <= Size.max_items() and any item in items_of(cell) { is_marked_by(item, label) }
}

// Returns the pages that a rescan cell marks. Its limit is on leaves, whichever sides are marked.
fn parse_marks(cell: Str) -> List<Label> {
  claim if succeeds {
    every label: Label { result.has(label) == marks(cell, label) }
  }

  claim if succeeds and cell.is_empty() { result.is_empty() }

  var marked = List<Label>(), leaf_count = 0
  items = items_of(cell)
  for at, item in items {
    invariant every label: Label {
      marked.has(label) == any done in 0..at { is_marked_by(items[done], label) }
    }

    if item.is_empty() { continue }
    (range, side) = cut_side(item)
    if range.is_empty() { fail Problem.bad_mark(item) }
    leaves = parse_range(range) else fail Problem.bad_mark(item)
    leaf_count += leaves.size
    check_leaf_count(leaf_count)
    pages = sides_of(leaves, side)
    prove every label: Label { pages.has(label) == is_marked_by(items[at], label) }
    marked.append(pages)
  }

  marked
}

// Numbered leaves are in the cell's order, and each is followed by its sheets, in the alphabet's.
spec fn is_bound_before(cell: Str, first: Leaf, second: Leaf) -> Bool {
  if first.numbering == second.numbering and first.number == second.number {
    second.letter is some(letter)
      and (first.letter is none or first.letter is some(other) and other < letter)
  } else {
    is_listed_before(cell, Leaf { ..first, letter: none }, Leaf { ..second, letter: none })
  }
}

spec fn comes_before(listed: [Leaf], first: Leaf, second: Leaf) -> Bool {
  if host_of(first) == host_of(second) { return (first.letter else 0) < (second.letter else 0) }
  any later in 0..listed.size {
    listed[later] == host_of(second)
      and any earlier in 0..later { listed[earlier] == host_of(first) }
  }
}

// Keeps the order of the numbered leaves, and puts each inserted sheet after its own.
fn in_binding_order(listed: [Leaf]) -> List<Leaf> {
  claim if succeeds {
    every leaf: Leaf { result.has(leaf) == listed.has(leaf) }
  }

  claim if succeeds { result.size == listed.size }
  claim if succeeds {
    every later in 0..result.size {
      every earlier in 0..later { comes_before(listed, result[earlier], result[later]) }
    }
  }

  var positions = Map<Leaf, Size>()
  for at, leaf in listed {
    invariant every done in 0..at { positions.get(listed[done]) == done }
    invariant every known, place in positions { place < at and listed[place] == known }

    if positions.has(leaf) { fail Problem.repeated_leaf(leaf) }
    positions[leaf] = at
  }

  if listed.first_where(leaf => not positions.has(host_of(leaf))) is some(sheet) {
    fail Problem.no_leaf_to_follow(sheet)
  }

  listed.sorted_by(leaf => (positions[host_of(leaf)], leaf.letter else 0))
}

// The xc in "xa xb xc" reads as leaf 90, and would be bound in the wrong place. It's only believed
// if the book has leaf 89, or has the sheet as well.
fn check_numerals(leaves: [Leaf], listed: Set<Leaf>) {
  for leaf in leaves {
    sheet = labels.sheet_spelled_like(leaf) else continue
    letter = sheet.letter else panic("a sheet has a letter")
    follows_sheet = listed.has(Leaf { ..sheet, letter: Letter(letter - 1) })
    follows_leaf = listed.has(Leaf { ..leaf, number: leaf.number - 1 })
    if follows_sheet and not follows_leaf and not listed.has(sheet) {
      fail Problem.sheet_as_numeral(leaf, sheet)
    }
  }
}
