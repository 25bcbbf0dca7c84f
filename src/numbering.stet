// Finds the breaks in a folder's numbered series.
import ./names

// A name that would fit between two surviving ones.
pub data Gap { name: Text, before: Text, after: Text }

// Longer runs of digits are ids, and may not fit in an Int.
const max_digits = 18

// A series is taken to count in ones, unless it's spaced as widely as this throughout, as
// elections and censuses are.
const min_wide_step = 4

type Number = Int where 0 <= it < 1_000_000_000_000_000_000

// The names of a series differ only in one number. It has `width` digits, with any leading zeros.
data Series { prefix: Text, suffix: Text }
data Member { number: Number, width: Size }

fn Series.name(self, number: Int, width: Size) -> Text {
  "{@prefix}{number.zero_pad(width)}{@suffix}"
}

pub fn gaps(surviving: [Text]) -> List<Gap> {
  var all = Map<Series, List<Member>>()
  for name in surviving { enroll(edit all, name) }

  var found = List<Gap>()
  for series, unsorted in all {
    var members = unsorted.sorted_by(member => member.number)
    members.dedup_by(member => member.number)
    for (index, number) in missing_numbers(members.map(member => member.number)) {
      (before, after) = (members[index], members[index + 1])
      found.push(Gap {
        name: series.name(number, before.width),
        before: series.name(before.number, before.width),
        after: series.name(after.number, after.width),
      })
    }
  }

  found
}

// Adds the name to a series for each number in it. The digits of an extension such as .mp4 aren't
// one.
fn enroll(edit all: Map<Series, List<Member>>, name: Str) {
  (stem, extension) = names.stem_and_extension(name)
  numbered = if extension.bytes.all(byte => byte.is_digit()) { name } else { stem }

  var start = 0
  for end in 0..=numbered.size {
    if numbered.get(end) is some(byte) and byte.is_digit() { continue }
    if 0 < end - start <= max_digits {
      number = name[start..end].to_int() else panic("a short run of digits is a number")
      series = Series { prefix: name[..start], suffix: name[end..] }
      all.get_or_insert(series, []).push(Member { number, width: end - start })
    }

    start = end + 1
  }
}

// Returns each number that's missing from a rising list, after the position of the one before it.
// A hole counts only if it's no longer than the unbroken runs on its two sides together, since
// a few picks from a camera's roll aren't a series with a thousand files missing.
fn missing_numbers(numbers: [Number]) -> List<(Size, Int)> {
  step = step_of(numbers)
  var run_starts: List<Size> = [0]
  for index in 1..numbers.size {
    if numbers[index] - numbers[index - 1] > step { run_starts.push(index) }
  }

  run_starts.push(numbers.size)

  var missing = List<(Size, Int)>()
  for run in 1..run_starts.size - 1 {
    last = run_starts[run] - 1
    hole = (numbers[last + 1] - numbers[last]) / step - 1
    if hole > run_starts[run + 1] - run_starts[run - 1] { continue }
    for count in 1..=hole { missing.push((last, numbers[last] + count * step)) }
  }

  missing
}

fn step_of(numbers: [Number]) -> Int {
  var common = 0
  for index in 1..numbers.size { common = common.gcd(numbers[index] - numbers[index - 1]) }
  if common >= min_wide_step { common } else { 1 }
}
