// Room for the places that deletions may bring. Once memory is full, the store refuses a change
// that adds more than it removes. So each stored comment whose place isn't known has some filler,
// which is removed by the change that stores that place.
//
// Memory comes back only a page at a time, and a small row shares its page with other data. So most
// of the filler is in large rows, and one of those is broken up when the small ones run out.
part of state

// The longest place takes about 2,200 bytes, with its index key and its want, so that's each
// comment's share of a large row. A small row only has to outweigh the rows that a place adds.
const small_filler_size = 1_500
const large_filler_size = 65_000
const places_per_large_filler = 29

type Filler = store.Table<Int, Text>

fn is_unplaced(comment: Comment?) -> Bool { comment is some(stored) and stored.place() is none }

pub fn State.count_unplaced(self) -> Int {
  var count = 0
  for row in @comments.all() {
    if is_unplaced(row.value()) { count += 1 }
  }

  count
}

// How many places there's room for. That's one for each unplaced comment, unless an earlier build
// saved some of them.
pub fn State.room_for_places(self) -> Int {
  @large_filler.size() * places_per_large_filler + @small_filler.size()
}

// A negative count gives room back, if there is any.
pub fn State.add_room_for_places(edit self, count: Int) {
  claim identical(self, State {
    ..old self,
    large_filler: @large_filler,
    small_filler: @small_filler,
  })

  places = max(@room_for_places() + count, 0)
  resize(edit @large_filler, places / places_per_large_filler, large_filler_size)
  resize(edit @small_filler, places % places_per_large_filler, small_filler_size)
}

fn resize(edit filler: Filler, rows: Int, row_size: Size) {
  for key in filler.size()..rows { filler.put(key, " ".repeat(row_size)) }
  for key in rows..filler.size() { filler.remove(key) }
}
