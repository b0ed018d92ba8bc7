// What a test node reports, and how a verdict refers to it.
import bytes { Bytes }

pub const max_name_size = 64

// The name of a node or a test. It has no spaces or control characters, so it's one word of a line.
pub type Name = Text
  where 1 <= it.size <= max_name_size and it.bytes.all(byte => '!' <= byte <= '~')

// A serial number is kept in capitals, so that a failure can't hide under another spelling.
pub type Serial = Text where Name.of(it) is not none and it == it.upper_ascii()

pub type Outcome = passed | failed

pub data Report { serial: Serial, test_name: Name, outcome: Outcome, node: Name }

pub Report is Bytes

// A result as it's cited. Results are numbered from 1, in the order in which they're received.
pub data Citation { number: Int, test_name: Name, node: Name }

pub Citation is Bytes
