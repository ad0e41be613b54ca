// What an ant remembers of the pay at other stops. It may be out of date, or only hearsay.
import ./terms { Rate, Stop, ticks_per_beat }

const most_notes = 3
const ticks_remembered = 8 * ticks_per_beat

// The ticks since some ant learned a thing at first hand. It's passed on with the rest of a note,
// so that a rumor can't go round for ever. If each ant counted her own beats instead, two could
// keep a rumor young by handing it over just before each one's beat.
pub type Age = Int where 0 <= it < ticks_remembered

pub data Note { stop: Stop, rate: Rate, age: Age = 0 }

pub type Memory { pub readonly notes: List<Note> }
  // She has one note on a stop at most.
  claim every later in 0..@notes.size {
    every earlier in 0..later { @notes[earlier].stop != @notes[later].stop }
  }
  // The best pay comes first.
  claim every later in 0..@notes.size {
    every earlier in 0..later { @notes[earlier].rate >= @notes[later].rate }
  }

pub fn Memory.new() -> Memory { Memory { notes: [] } }

// Fresher news of a stop replaces older. When there's no room, the worst stop is forgotten.
pub fn Memory.learn(edit self, news: Note) {
  if @notes.any(note => note.stop == news.stop and note.age < news.age) { return }
  @notes.retain(note => note.stop != news.stop)
  @notes.push(news)
  @notes.sort_by(note => (-note.rate, note.age))
  @notes.truncate(most_notes)
}

// One tick passes.
pub fn Memory.fade(edit self) {
  @notes.retain(note => note.age + 1 < ticks_remembered)
  for edit note in @notes { note.age += 1 }
}

// The stop that pays best, unless she knows of none that pays at all.
pub fn Memory.favorite(self) -> Note? { @notes.first_where(note => note.rate > 0) }

pub fn Memory.note_on(self, stop: Stop) -> Note? { @notes.first_where(note => note.stop == stop) }

pub fn Memory.rate_at(self, stop: Stop) -> Rate { @note_on(stop)?.rate else 0 }

pub fn Memory.knows_better(self, here: Stop, rate: Rate) -> Bool {
  @notes.any(note => note.stop != here and note.rate > rate)
}
