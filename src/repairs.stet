// A repair, as the approvals service describes it.
import json { Json }

// Names a repair or a contractor. Ids go into URLs and file names, and some disks ignore case.
pub type Id = Text where is_id(it), "must be 1 to 128 of a-z, 0-9, - and _"

fn is_id(text: Str) -> Bool {
  1 <= text.size <= 128 and text.bytes.all(byte => byte is 'a'..='z' | '0'..='9' | '-' | '_')
}

// The lower the tier, the more the landlord prefers the contractor.
pub data Contractor { id: Id, trades: List<Text>, tier: Int }
pub Contractor is Json

pub data Repair { trade: Text, summary: Text, contractors: List<Contractor> }
pub Repair is Json

// A repair begins as approved. The landlord ends it by withdrawing it or marking it completed.
pub type Approval = approved | withdrawn | completed

expect is_id("unit-4b_17") and is_id("a".repeat(128))
expect not is_id(each("", "..", "a/b", "R1", "é")) and not is_id("a".repeat(129))
