// What an ant remembers of the pay at other stops. It may be out of date, or only hearsay.
import ./terms { Rate, Stop }

const most_notes = 3
pub const beats_remembered = 8

// `age` counts the beats since some ant learned this at first hand. It's passed on with the rest,
// so that a rumor can't go round for ever.
pub data Note { stop: Stop, rate: Rate, age: Size = 0 }

pub type Memory { pub readonly notes: List<Note> }

pub fn Memory.new() -> Memory { Memory { notes: [] } }

// Fresher news of a stop replaces older. When there's no room, the worst stop is forgotten.
pub fn Memory.learn(edit self, news: Note) {
  if @notes.any(note => note.stop == news.stop and note.age < news.age) { return }
  @notes.retain(note => note.stop != news.stop)
  @notes.push(news)
  @notes.sort_by(note => (-note.rate, note.age))
  @notes.truncate(most_notes)
}

pub fn Memory.fade(edit self) {
  for edit note in @notes { note.age += 1 }

  @notes.retain(note => note.age < beats_remembered)
}

// The stop that pays best, unless she knows of none that pays at all.
pub fn Memory.favorite(self) -> Note? { @notes.first_where(note => note.rate > 0) }

pub fn Memory.note_on(self, stop: Stop) -> Note? { @notes.first_where(note => note.stop == stop) }

pub fn Memory.rate_at(self, stop: Stop) -> Rate { @note_on(stop)?.rate else 0 }

pub fn Memory.knows_better(self, here: Stop, rate: Rate) -> Bool {
  @notes.any(note => note.stop != here and note.rate > rate)
}
