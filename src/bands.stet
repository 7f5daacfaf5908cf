// Every record's band for a banded key. Its number isn't kept, so nothing that comes after can tell
// two numbers in one band apart.
import ./description { Extent }

// Bands are counted from 0, which is the one under all the starts. `indexes` has each record's.
pub type Bands { pub readonly starts: List<Int>, pub readonly indexes: List<Int> }
  claim every j in 0..@starts.size {
    every i in 0..j { @starts[i] < @starts[j] }
  }

  // No record is under the least number that there is.
  claim every band in @indexes {
    0 <= band <= @starts.size and @starts.get(band) != Int.min_value()
  }

// The starts may be in any order, and may be repeated.
pub fn Bands.new(take starts: List<Int>, numbers: [Int]) -> Bands {
  claim never panics
  claim every number: Int { result.starts.has(number) == (old starts).has(number) }
  claim result.indexes.size == numbers.size
  claim every at, number in numbers { result.is_in(result.indexes[at], number) }

  starts.sort()
  starts.dedup()
  indexes = numbers.map(number => starts.partition_point(start => start <= number))
  Bands { starts, indexes }
}

// Covers two records' bands whole, and all those between them.
pub fn Bands.extent(self, lowest: Int, highest: Int) -> Extent {
  proved require @indexes.has(lowest) and @indexes.has(highest)
  claim never panics
  claim @is_extent(result, lowest, highest)

  :bands(@starts.get(lowest - 1), @starts.get(highest).map(next => next - 1))
}

pub spec fn Bands.is_in(self, band: Int, number: Int) -> Bool {
  0 <= band <= @starts.size and @is_between(band, band, number)
}

// The number is in one of these two bands, or in one between them.
pub spec fn Bands.is_between(self, lowest: Int, highest: Int, number: Int) -> Bool {
  (if @starts.get(lowest - 1) is some(start) { start <= number })
    and if @starts.get(highest) is some(next) { number < next }
}

pub spec fn Bands.is_extent(self, extent: Extent, lowest: Int, highest: Int) -> Bool {
  :bands(low, high) = extent else return false
  low == @starts.get(lowest - 1) and match @starts.get(highest) {
    some(next) => high is some(last) and last == next - 1
    none => high is none
  }
}
