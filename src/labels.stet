// Labels of a fixed size that never run out: for any few of them, there's one that beats them all.
//
// This is the bounded labeling scheme of Alon, Attiya, Dolev, Dubois, Potop-Butucaru and Tixeuil.
// Every bit pattern is a valid label, so there's nothing here that corruption could invalidate.

// The number of labels that one label can list.
pub const capacity = 32

// A label goes by its `id`, and lists the ids of the labels that it beats. The list may repeat one.
pub data Label { id: u16, beaten: [u16; capacity] }

// This isn't a total order. Two labels may list each other or neither, and three may form a cycle.
pub fn Label.beats(self, other: Label) -> Bool {
  @beaten.has(other.id) and not other.beaten.has(@id)
}

// No two labels beat each other, and so none beats itself.
pub proof fn winner_is_unique(a: Label, b: Label) { claim not (a.beats(b) and b.beats(a)) }

// Makes a label that beats all of the rivals.
//
// Any id that they don't list would do. It takes the next one after `previous_id`, and not the
// lowest, so that ids come back as late as possible. An old label that the writer has forgotten
// then causes uncertainty, where it might otherwise pass for the newest.
pub fn beating(rivals: [Label; capacity], previous_id: u16) -> Label {
  claim never panics
  claim terminates
  claim every rival in rivals { result.beats(rival) }

  var beaten: [u16; capacity] = [0; capacity]
  for at, rival in rivals { beaten[at] = rival.id }

  listed = rivals.flat_map(rival => rival.beaten)
  Label { id: next_unlisted(listed, previous_id), beaten }
}

// Counts on from `previous`, wrapping around, to the first id that isn't listed.
fn next_unlisted(listed: [u16], previous: u16) -> u16 {
  proved require listed.size <= capacity * capacity
  claim never panics
  claim terminates
  claim not listed.has(result)

  for step in 1..listed.size + 2 {
    id = previous +% u16(step)
    if not listed.has(id) { return id }
  }

  // More ids were tried than the list has room for, so this line is never reached.
  proof pigeonhole(range_list(1, listed.size + 2), step => previous +% u16.wrap(step), listed)
  panic("more ids were tried than are listed")
}
