// What happens in a simulation, as it's told to whoever is watching.
import ./register { Entry, Tariff }
import ./trust { Doubt, Risk }
import ./versions { Version }

pub port Journal {
  note(tick: Int, event: Event)
}

pub type Answer = right(Tariff) | wrong(Tariff) | uncertain

// `was_trusted` is whether reads were trustworthy for all of the time that this one took.
pub data Reading { reader: Size, began_at: Int, answer: Answer, was_trusted: Bool }

pub type MessageCount = Size where it > 0

// What a fault has hit.
pub type Damage = filled_counter(id: Size) | scrambled(id: Size) | garbled(MessageCount)

pub type Event =
  | corrupted(Damage)
  | nothing_garbled    // A garble hit no message, so it has no effect on trust.
  | strayed(id: Size)  // It finished an operation that only its scrambled memory asked for.
  | relabeled(before: Version, after: Version)
  | wrote(Entry)
  | rival_reported(by: Size, rival: Version)  // So the writer starts a repair.
  | repaired(Entry)
  | lost_tariff  // The writer has missed a patrol, since its memo is scrambled.
  | answered(Reading)
  | trusted        // Reads that begin from now on are trustworthy.
  | doubted(Risk)  // Trust was lost with no new fault.
  | ended(Doubt?)
  | stuck(id: Size)    // Its operation stays open, and ends once it can reach a majority.
  | skipped(id: Size)  // It was asked to start an operation while it was stuck.
  | unplugged(id: Size)
  | plugged(id: Size)
  | replaced(id: Size)
