// What a test node reports or a technician asks for, and how a verdict refers to it.
import bytes { Bytes }

pub const max_name_size = 64

// The name of a node, a test or a technician. It has no spaces or control characters, so it's one
// word of a line.
pub type Name = Text
  where 1 <= it.size <= max_name_size and it.bytes.all(byte => '!' <= byte <= '~')

// A serial number is kept in capitals, so that a failure can't hide under another spelling.
pub type Serial = Text where Name.of(it) is not none and it == it.upper_ascii()

pub type BurnInNumber = Int where 1 <= it <= 999

// One of a server's burn-ins, which needn't be open.
pub data BurnIn { serial: Serial, number: BurnInNumber }

pub BurnIn is Bytes {
  version = 2

  // Earlier builds logged only the serial number, since a server had one burn-in.
  fn upgrade(take serial: Serial) -> BurnIn { BurnIn { serial, number: 1 } }
}

pub type Outcome = passed | failed

pub data Report {
  serial: Serial,
  test_name: Name,
  outcome: Outcome,
  node: Name,
  burn_in_number: BurnInNumber = 1,
}

pub Report is Bytes

pub fn Report.burn_in(self) -> BurnIn { BurnIn { serial: @serial, number: @burn_in_number } }

// A FAIL whose line has no burn-in number. It belongs to the burn-in that's current when it's run.
pub data UnnumberedFailure { serial: Serial, test_name: Name, node: Name }

// A technician's request to open a burn-in.
pub data Retest { burn_in: BurnIn, technician: Name }

// A result as it's cited. Results are numbered from 1, in the order in which they're received.
pub data Citation { number: Int, test_name: Name, node: Name }

pub Citation is Bytes
