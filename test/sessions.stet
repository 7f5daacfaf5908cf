// Labels 100,000 sessions that share three labels, and whose starts are far from evenly spread.
import mondrian { Label }
import random
import ./timing { Labelling, timed_labelling }

data Booking { session: Int, start: Int }

fn session(booking: Booking) -> Text { "S{booking.session}" }
fn start(booking: Booking) -> Int { booking.start }

const session_count = 100_000
const not_set = 253_402_300_799

// This is several times what labelling needs.
const most_time = 10s

// Each session has five bookings, and so is a group.
fn labelling_of(title: Str, starts: [Int]) -> Labelling {
  bookings =
    List.filled_by(5 * starts.size, at => Booking { session: at / 5, start: starts[at / 5] })

  keys = [mondrian.categorical("session", session), mondrian.ordered("start", start)]
  labels = List.filled_by(starts.size, number => Label {
    key: "session",
    category: "S{number}",
    text: "Course {number % 3}",
  })

  timed_labelling(title, mondrian.split(bookings, keys, min_size: 5), labels, most_time)
}

fn check_lines(title: Str, starts: [Int]) {
  :lines(lines) = labelling_of(title, starts) else panic("their starts tell the sessions apart")
  expected = List.filled_by(starts.size, at => "session Course {at % 3}, start {starts[at]}")
  if lines.sorted() != expected.sorted() { panic("those aren't the sessions' lines") }
}

fn main() {
  var starts = List.filled_by(session_count, number => 1_800_000_000 + 300 * number)
  starts[0] = not_set
  check_lines("one start isn't set", starts)

  var skewed = List.filled_by(session_count, at => 100_000_000_000 / (at + 1)), rng = random.new(1)
  rng.shuffle(edit skewed)
  check_lines("skewed starts", skewed)

  starts[99_999] = 1_800_000_900
  :refused(clash) = labelling_of("two start together", starts) else panic("a clash was missed")
  if "{clash.first}" != "session S3, start 1800000900"
      or "{clash.second}" != "session S99999, start 1800000900" {
    panic("the refusal names the wrong groups")
  }
}
