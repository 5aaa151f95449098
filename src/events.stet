// What happens in a simulation, as it's told to whoever is watching.
import ./register { Entry, Tariff }
import ./versions { Version }

pub port Journal {
  note(tick: Int, event: Event)
}

pub type Answer = right(Tariff) | wrong(Tariff) | uncertain

pub type Event =
  | relabeled(before: Version, after: Version)
  | wrote(Entry)
  | answered(reader: Size, Answer)
  | stuck(id: Size)    // Its operation stays open, and ends once it can reach a majority.
  | skipped(id: Size)  // It was asked to start an operation while it was stuck.
  | unplugged(id: Size)
  | plugged(id: Size)
