// Tries each search's follow-on after the checkpoints of others that are very like it.
import crc
import treestore { Store }
import ../support/saving { expect_out_of_order, follow_on, restore }

// Where a search's own numbers go. A sealed note ends with its own CRC, as a record often does.
type Place = value | label | note | sealed_note
type Number = u8 where it < 32

// Adds a number and then `padding` more, and returns the note to save.
fn add_number(edit store: Store, place: Place, number: u8, padding: Size) -> List<u8> {
  numbers = [number] + List.filled_by(padding, at => u8(128 + at))
  match place {
    :value => for value in numbers { _ = store.add([value]) }
    :label => for label in numbers {
      _ = store.add_label(store.add([u32(store.size())]).handle, label)
    }
    :note => return numbers
    :sealed_note => return numbers + crc.crc64(0, numbers).le_bytes()
  }

  []
}

// Rewrites a checkpoint as version 1 of the format had it, after one with this header's checksum.
fn make_old(edit checkpoint: List<u8>, previous: u64) -> u64 {
  checkpoint[7] = 1
  checkpoint.store_le64(24, previous)
  checkpoint.store_le64(56, crc.crc64(0, checkpoint[..56]))
  checkpoint.load_le64(56)
}

// Two checkpoints, and the follow-on that was written to come next.
data Run { checkpoints: List<u8>, next: List<u8> }

// Each checkpoint has one of the numbers, and the first `old_count` are of version 1.
fn Run.new(place: Place, numbers: (u8, u8), padding: Size, old_count: Int) -> Run {
  var store = Store.new(1), checkpoints = List<u8>(), previous: u64 = 0
  for index, (number, count) in [(numbers.0, Size(0)), (32 + numbers.1, padding)] {
    note = add_number(edit store, place, number, count)
    var checkpoint = follow_on(edit store, note)
    if index < old_count { previous = make_old(edit checkpoint, previous) }
    checkpoints += checkpoint
    if index < old_count { store = restore(1, checkpoints).store }
  }

  Run { checkpoints, next: follow_on(edit store, "") }
}

// The padding moves the two differences apart, since a weak link can lose them at some distance.
test "a follow-on is accepted just after the same bytes that it was written to follow" (
  place: Place,
  a: Number,
  b: Number,
) {
  for padding in 0..=40 {
    var runs = List<Run>()
    for old_count in 0..=2 {
      for numbers in [(a, a), (a, b), (b, a), (b, b)] {
        runs.push(Run.new(place, numbers, padding, old_count))
      }
    }

    for own in runs {
      for other in runs {
        if own.checkpoints == other.checkpoints {
          _ = restore(1, own.checkpoints + other.next)
        } else {
          expect_out_of_order(own.checkpoints, other.next)
        }
      }
    }
  }
}
