// Finds the group of each of 250,000 records, where every group lists thousands of postcodes.
import mondrian
import ./timing { timed_fits }

fn postcode(record: Text) -> Text { record }

// This is several times what the split needs.
const most_time = 8s

fn main() {
  records = List.filled_by(250_000, number => "P{number.zero_pad(6)}")
  keys = [mondrian.categorical("postcode", postcode)]
  groups = mondrian.split(records, keys, min_size: 10_000)
  if groups.map(group => group.members.size) != List.filled(16, 15_625) {
    panic("those aren't 16 even groups")
  }

  found = timed_fits("postcodes", records + ["Q000000"], keys, groups, most_time)
  if not found[records.size].is_empty() { panic("an unknown postcode fits a group") }
}
