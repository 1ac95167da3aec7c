// The streams are proved to store a list of entries, in the order in which layers are visited.
// `split` writes entries that spell its block, and `join` returns whatever the entries spell.
part of streams

// Some plain bytes, and then either a stretch or the end of their layer.
spec data Entry { plain: List<u8>, home: Home, wrapped: Wrapped? = none }

spec data Wrapped { decoded: stretch.Decoded, text: List<u8> }

// How much longer the text is than its digits, padding and line breaks would be without escapes.
spec fn Wrapped.escape_bytes(self) -> Int {
  layout = @decoded.description.layout
  if layout.is_valid() { @text.size - layout.plain_size() } else { 0 }
}

spec fn Entry.plain_in(self, home: Home) -> List<u8> {
  if @home == home { @plain } else { [] }
}

spec fn Entry.stored_gap(self) -> List<u8> {
  if @wrapped is none { [] } else { leb128.encoding(@plain.size) }
}

spec fn Entry.stored_description(self) -> List<u8> {
  if @wrapped is some(wrapped) {
    wrapped.decoded.description.stored()
  } else {
    [description.end_mark]
  }
}

spec fn Streams.stores(self, entries: [Entry]) -> Bool {
  opaque

  entries.size <= @descriptions.size
    and @text == entries.flat_map(entry => entry.plain_in(:text))
    and @gaps == entries.flat_map(entry => entry.stored_gap())
    and @descriptions == entries.flat_map(entry => entry.stored_description())
    and @short_values == entries.flat_map(entry => entry.plain_in(:short_values))
    and @long_values == entries.flat_map(entry => entry.plain_in(:long_values))
}

proof fn stores_one_more(before: Streams, after: Streams, entries: [Entry], entry: Entry) {
  require before.stores(entries)
  require after.text == before.text + entry.plain_in(:text)
  require after.gaps == before.gaps + entry.stored_gap()
  require after.descriptions == before.descriptions + entry.stored_description()
  require after.short_values == before.short_values + entry.plain_in(:short_values)
  require after.long_values == before.long_values + entry.plain_in(:long_values)
  claim after.stores(entries + [entry])
}

// What some entries spell, and the index of the entry after them.
spec data Layer { text: List<u8>, end: Int }

// The rest of a layer, from the entry at `at` on, or none if the entries make no sense.
spec fn layer_at(entries: [Entry], at: Int, home: Home, depth: Int) -> Layer? {
  decreases entries.size - at
  claim if result is some(layer) { 0 <= at < layer.end <= entries.size }

  if not (0 <= at < entries.size) or entries[at].home != home { return none }
  plain = entries[at].plain
  wrapped = entries[at].wrapped else return Layer { text: plain, end: at + 1 }
  if depth >= max_layers or not wrapped.decoded.spells(wrapped.text) { return none }

  inner = try layer_at(entries, at + 1, home_for(wrapped.decoded.bytes.size), depth + 1)
  if inner.text != wrapped.decoded.bytes { return none }
  rest = try layer_at(entries, inner.end, home, depth)
  Layer { text: plain + wrapped.text + rest.text, end: rest.end }
}

spec fn Entry.is_kind(self, kind: Alphabet) -> Bool {
  @wrapped is some(wrapped) and wrapped.decoded.description.layout.alphabet == kind
}

// Only the outermost layer keeps its plain bytes in the text stream.
spec fn is_total(tally: Tally, kind: Alphabet, entries: [Entry]) -> Bool {
  of_kind = entries.filter(entry => entry.is_kind(kind))
  tally.stretches == of_kind.size
    and tally.nested == of_kind.count(entry => entry.home != :text)
    and tally.text_bytes == of_kind.sum(entry => entry.wrapped?.text.size else 0)
    and tally.decoded_bytes == of_kind.sum(entry => entry.wrapped?.decoded.bytes.size else 0)
    and tally.escape_bytes == of_kind.sum(entry => entry.wrapped?.escape_bytes() else 0)
}

spec fn is_counted(counts: Report, entries: [Entry]) -> Bool {
  opaque

  every kind: Alphabet { is_total(counts.tally(kind), kind, entries) }
}

// No count is more than this many stretches could make it, so none can overflow.
spec fn is_small(counts: Report, stretches: Int) -> Bool {
  every kind: Alphabet {
    tally = counts.tally(kind)
    0 <= tally.stretches <= stretches
      and 0 <= tally.nested <= stretches
      and 0 <= tally.text_bytes <= stretches * matcher.max_input
      and 0 <= tally.decoded_bytes <= stretches * matcher.max_input
      and tally.escapes_are_waste()
  }
}

proof fn counts_one_more(before: Report, after: Report, entries: [Entry], entry: Entry) {
  require is_counted(before, entries)
  require every kind: Alphabet {
    (was, now) = (before.tally(kind), after.tally(kind))
    if entry.is_kind(kind) and entry.wrapped is some(wrapped) {
      now.stretches == was.stretches + 1
        and now.nested == was.nested + Int(entry.home != :text)
        and now.text_bytes == was.text_bytes + wrapped.text.size
        and now.decoded_bytes == was.decoded_bytes + wrapped.decoded.bytes.size
        and now.escape_bytes == was.escape_bytes + wrapped.escape_bytes()
    } else {
      now == was
    }
  }

  claim is_counted(after, entries + [entry])
}

spec data Progress { entries: Int = 0 }

// What's left to read is the entries that haven't been read yet.
spec fn Readers.follows(self, entries: [Entry]) -> Bool {
  if not (0 <= @done.entries <= entries.size) { return false }
  left = entries[@done.entries..]
  @text.rest == left.flat_map(entry => entry.plain_in(:text))
    and @gaps.rest == left.flat_map(entry => entry.stored_gap())
    and @descriptions.rest == left.flat_map(entry => entry.stored_description())
    and @short_values.rest == left.flat_map(entry => entry.plain_in(:short_values))
    and @long_values.rest == left.flat_map(entry => entry.plain_in(:long_values))
}

// The rest of the layer that's being read, if it has this size.
spec fn Readers.layer(self, entries: [Entry], size: Int, home: Home, depth: Int) -> Layer? {
  if not @follows(entries) { return none }
  layer = try layer_at(entries, @done.entries, home, depth)
  if layer.text.size == size { layer } else { none }
}

// The streams start with the next entry, and it fits in its layer.
spec fn Readers.is_at(self, entries: [Entry], room: Int, home: Home, depth: Int) -> Bool {
  if not (0 <= @done.entries < entries.size) { return false }
  (entry, left) = (entries[@done.entries], entries[@done.entries + 1..])
  entry.fits(room, home, depth)
    and @text.rest == entry.plain_in(:text) + left.flat_map(each => each.plain_in(:text))
    and @gaps.rest == entry.stored_gap() + left.flat_map(each => each.stored_gap())
    and @descriptions.rest
      == entry.stored_description() + left.flat_map(each => each.stored_description())
    and @short_values.rest
      == entry.plain_in(:short_values) + left.flat_map(each => each.plain_in(:short_values))
    and @long_values.rest
      == entry.plain_in(:long_values) + left.flat_map(each => each.plain_in(:long_values))
}

spec fn Entry.fits(self, room: Int, home: Home, depth: Int) -> Bool {
  wrapped = @wrapped else return @home == home and @plain.size == room
  described = wrapped.decoded.description
  @home == home
    and depth < max_layers
    and described.is_valid()
    and @plain.size + described.layout.plain_size() <= room
}

proof fn first_entry_fits(entries: [Entry], at: Int, home: Home, depth: Int) {
  claim if layer_at(entries, at, home, depth) is some(layer) {
    entries[at].fits(layer.text.size, home, depth)
  }
}

proof fn at_next_entry(readers: Readers, entries: [Entry], room: Int, home: Home, depth: Int) {
  require readers.layer(entries, room, home, depth) is not none
  claim readers.is_at(entries, room, home, depth)

  at = readers.done.entries
  first_entry_fits(entries, at, home, depth)
  (first, left) = ([entries[at]], entries[at + 1..])
  prove entries[at..] == first + left
  flat_map_join(first, left, each => each.plain_in(:text))
  flat_map_join(first, left, each => each.stored_gap())
  flat_map_join(first, left, each => each.stored_description())
  flat_map_join(first, left, each => each.plain_in(:short_values))
  flat_map_join(first, left, each => each.plain_in(:long_values))
}
