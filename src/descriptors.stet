// The descriptors that a line's shell is given, apart from its standard streams.

// They're numbered in this order, from above the numbers that scripts redirect.
pub const first_number = 19

pub type Descriptor =
  // The build's lock. If the runner is killed, the next build has to wait until the command's
  // processes are gone, or they could write into its staging folder. So they hold the lock too.
  | lock
  | kills_write  // A pipe, in which a subshell reports that a program was killed.
  | kills_read   // That pipe's other end, which shows whether a report is waiting.
  | listings     // A pipe for the messages that src/listings describes.

pub fn Descriptor.number(self) -> Int { first_number + Int(self) }

// Users are told these numbers, so that their commands can leave them be.
expect Descriptor.all.map(descriptor => descriptor.number()) == [19, 20, 21, 22]
