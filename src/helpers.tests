import ./events { Answer, Event, Journal }
import ./labels { Label, capacity }
import ./network { Conditions }
import ./register { Entry, Tariff }
import ./simulation { Setup }
import ./versions { Counter, Version }

// A label that lists just these ids.
pub fn label(id: u16, beaten: [u16]) -> Label {
  var made = Label { id, beaten: [beaten[0]; capacity] }
  for at, listed in beaten { made.beaten[at] = listed }
  made
}

// An entry whose label lists just these ids.
pub fn entry(id: u16, beaten: [u16], counter: Counter, tariff: Tariff) -> Entry {
  Entry { version: Version { label: label(id, beaten), counter }, tariff }
}

// With no loss and a delay of one tick, every operation takes four ticks.
pub const steady = Setup {
  controllers: 3,
  conditions: Conditions { max_delay: 1, loss: 0 },
  seed: 1,
}

pub const patrolled = Setup { ..steady, patrol: 10 }

pub data Record { tick: Int, event: Event }
pub data Recorder { records: List<Record> = [] }

pub Recorder is Journal {
  fn note(edit self, tick: Int, event: Event) { @records.push(Record { tick, event }) }
}

pub fn Recorder.events(self) -> List<Event> { @records.map(record => record.event) }

pub fn Recorder.ticks_where(self, is_wanted: fn(Event) -> Bool) -> List<Int> {
  @records.filter(record => is_wanted(record.event)).map(record => record.tick)
}

pub fn Recorder.ticks_of(self, wanted: Event) -> List<Int> {
  @ticks_where(event => event == wanted)
}

pub fn answers(events: [Event]) -> List<Answer> {
  events.filter_map(event => if event is :answered(reading) { reading.answer } else { none })
}
