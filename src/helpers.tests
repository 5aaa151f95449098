import ./events { Answer, Event, Journal }
import ./labels { Label, capacity }
import ./register { Entry, Tariff }
import ./versions { Counter, Version }

// A label that lists just these ids.
pub fn label(id: u16, beaten: [u16]) -> Label {
  var made = Label { id, beaten: [beaten[0]; capacity] }
  for at, listed in beaten { made.beaten[at] = listed }
  made
}

// An entry whose label lists just these ids.
pub fn entry(id: u16, beaten: [u16], counter: Counter, tariff: Tariff) -> Entry {
  Entry { version: Version { label: label(id, beaten), counter }, tariff }
}

pub data Recorder { events: List<Event> = [], ticks: List<Int> = [] }

pub Recorder is Journal {
  fn note(edit self, tick: Int, event: Event) {
    @events.push(event)
    @ticks.push(tick)
  }
}

pub fn answers(events: [Event]) -> List<Answer> {
  events.filter_map(event => if event is :answered(reading) { reading.answer } else { none })
}
