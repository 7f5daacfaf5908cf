// Every record's value for one key. From here on, a record is just its position.
import ./description { Extent }

pub type Column = numbers(List<Int>) | categories(List<Text>)

// Returns the narrowest extent that has the values of all these members.
pub fn Column.extent(self, members: [Size]) -> Extent {
  require not members.is_empty()

  match self {
    :numbers(numbers) => {
      var low = numbers[members[0]], high = low
      for member in members {
        low = min(low, numbers[member])
        high = max(high, numbers[member])
      }

      :range(low, high)
    }
    :categories(categories) => {
      var seen = Set<Text>()
      for member in members { seen.add(categories[member]) }
      :one_of(seen.keys().sorted())
    }
  }
}
