// A repair, as the approvals service describes it.
import json { Json }

// Names a repair or a contractor. Ids go into URLs and file names, and some disks ignore case.
pub type Id = Text where is_id(it), "must be 1 to 128 of a-z, 0-9, - and _"

fn is_id(text: Str) -> Bool {
  1 <= text.size <= 128 and text.bytes.all(byte => byte is 'a'..='z' | '0'..='9' | '-' | '_')
}

// Anything but a string is an invalid id, even a number that's spelled like a valid one.
pub fn read_id(value: json.RawJson) -> Id? {
  text = value.decode<Text>() catch _ { return none }
  Id.of(text)
}

// The lower the tier, the more the landlord prefers the contractor.
pub data Contractor { id: Id, trades: List<Text>, tier: Int }
pub Contractor is Json

pub type Minutes = Int where it > 0
pub type ArrivalMinutes = Int where 1 <= it <= 10_080

pub data Repair {
  trade: Text,
  summary: Text,
  contractors: List<Contractor>,
  arrival_minutes: ArrivalMinutes? = none,
}

pub Repair is Json

// Returns how long the winner has to arrive.
pub fn Repair.allowance(self, usual: Duration) -> Duration {
  if @arrival_minutes is some(minutes) { 1m * minutes } else { usual }
}

// Reads a whole number above 0, however it's written. One that's too large for an Int is as good as
// forever, so it's read as the largest.
pub fn read_minutes(value: json.RawJson) -> Minutes? {
  number = value.decode<F64>() catch _ { return none }
  if not number.is_finite() or number < 1.0 or number != number.floor() { return none }
  number.to_int_clamped(1, Int.max_value())
}

// A repair begins as approved. The landlord ends it by withdrawing it or marking it completed.
pub type Approval = approved | withdrawn | completed

expect is_id("unit-4b_17") and is_id("a".repeat(128))
expect not is_id(each("", "..", "a/b", "R1", "é")) and not is_id("a".repeat(129))
