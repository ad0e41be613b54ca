// The sentence for each turning point in a life, in the news and in a ward's report.
import ../life/events { Event }
import ./names

pub fn of(event: Event) -> Text {
  name = names.name_of(event.who)
  match event.outcome {
    :opened(wings) => "{name} opened into {wings} butterflies."
    :defended(guards) => "{name}'s {guards.with_noun("guard", "guards")} drove off a wasp."
    :taken(0) => "A wasp took {name}, who had no steady guard."
    :taken(guards) => "A wasp got past {guards.with_noun("guard", "guards")} and took {name}."
  }
}
