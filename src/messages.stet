// What the caller and the crane say to each other. wire.stet has how it's spelled.
import ./pallet { Pallet }

pub type MessageNumber = Int where 1 <= it <= 9_999_999_999

// A request that changes something.
pub type Command = store(pallet: Pallet)

pub type Reply =
  | ok
  | refused(Refusal)
  | retry  // The command may not have been saved, so the caller has to send it again.

pub type Refusal =
  | syntax     // There's no such type of message, or a field is wrong.
  | reused     // The number was used for a different command.
  | duplicate  // A pallet with that label is here already.
