// Finds the group of each of 250,000 records, where every group lists thousands of postcodes.
import mondrian { Key }
import ./timing { timed_fits }

data Address { postcode: Text, number: Int }

fn postcode(address: Address) -> Text { address.postcode }
fn number(address: Address) -> Int { address.number }

// This is several times what the split needs.
const most_time = 8s

fn check(key: Key<Address>) {
  addresses = List.filled_by(250_000, at => Address { postcode: "P{at.zero_pad(6)}", number: at })
  groups = mondrian.split(addresses, [key], min_size: 10_000)
  if groups.map(group => group.members.size) != List.filled(16, 15_625) {
    panic("those aren't 16 even groups")
  }

  unknown = Address { postcode: "Q000000", number: -1 }
  found = timed_fits(key.name, addresses + [unknown], [key], groups, most_time)
  if not found[addresses.size].is_empty() { panic("an unknown address fits a group") }
}

fn main() {
  check(mondrian.categorical("postcode", postcode))

  // This is for comparison. This script's proof needs it too, as variety.stet explains.
  check(mondrian.ordered("number", number))
}
