// Freeing room. A list or a map keeps its room as it shrinks, and so does each copy of a map. So
// members only leave a Group, and entries only leave a Table, by the methods here. The exception is
// a batch, which gives a group a new list.

part of roster

// The largest size that a list or a map has shrunk from since it last freed its spare room.
type Peak { size: Size = 0 }

// Room is freed at one part in `parts` of the peak, unless the peak is no more than `small_size`.
data Threshold { parts: Int where it >= 2, small_size: Size }

// Freeing a list's room means moving the members, so that waits until half of them have left.
const list_threshold = Threshold { parts: 2, small_size: 0 }

// Freeing a map's means hashing every key again, so that waits for three quarters. A small one
// keeps its room, or a key that came and went in a nearly empty roster would rebuild it each time.
const map_threshold = Threshold { parts: 4, small_size: 32 }

// Notes a change of size, and returns true if it's time to free room. The peak then starts again.
fn Peak.note_change(edit self, from: Size, to: Size, threshold: Threshold) -> Bool {
  @size = max(@size, from)
  is_due = @size > threshold.small_size and to <= @size / threshold.parts
  if is_due { @size = to }
  is_due
}

fn Group.remove(edit self, at: Int) {
  proved require 0 <= at < @members.size

  size = @members.size
  _ = @members.remove(at)
  @free_spare_room(shrunk_from: size)
}

fn Group.split_off(edit self, at: Int) -> List<M> {
  proved require 0 <= at <= @members.size

  size = @members.size
  behind = @members.split_off(at)
  @free_spare_room(shrunk_from: size)
  behind
}

fn Group.free_spare_room(edit self, shrunk_from: Size) {
  if @peak.note_change(shrunk_from, @members.size, list_threshold) { @members.shrink_to_fit() }
}

// A map that frees its spare room as entries leave. Other code reads and adds `entries` directly.
type Table<K: Key + Owned, V: Owned> { entries: Map<K, V> = Map(), peak: Peak = Peak {} }

// Removes a key that's known to be there, and returns its value.
fn Table.remove(edit self, key: K) -> ignorable V {
  proved require @entries.has(key)

  size = @entries.size
  value = @entries.swap_remove(key) else never
  @free_spare_room(shrunk_from: size)
  value
}

fn Table.remove_all(edit self, keys: [K]) {
  claim every key: K {
    if keys.has(key) {
      not @entries.has(key)
    } else {
      identical(@entries.get(key), (old @entries).get(key))
    }
  }

  size = @entries.size
  for key in keys { _ = @entries.swap_remove(key) }
  @free_spare_room(shrunk_from: size)
}

// Makes a change that may both remove and add entries. Room is only freed at its end, so the new
// entries can use what the old ones left.
fn Table.rewrite(edit self, change: fn(edit Map<K, V>)) {
  size = @entries.size
  change(edit @entries)
  @free_spare_room(shrunk_from: size)
}

fn Table.free_spare_room(edit self, shrunk_from: Size) {
  claim every key: K { identical(@entries.get(key), (old @entries).get(key)) }

  if @peak.note_change(shrunk_from, @entries.size, map_threshold) { @entries.shrink_to_fit() }
}
