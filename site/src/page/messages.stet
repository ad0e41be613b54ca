// The messages that say why a tap didn't do what the viewer meant.
import ../life/adoption { Charge }
import ../life/waving { Answer }
import ../rules/terms { AntId }
import ./names

pub const too_many_wasps = "That's enough wasps for now."
pub const too_much_sugar = "Let the ants drink some of that first."
pub const nothing_to_adopt = "There's nothing to adopt there. Tap one of the big, dark leaves."

// Why a leaf wasn't adopted.
pub fn for_adoption(charge: Charge) -> Text {
  if charge is :awaiting(_) {
    "You're already waiting for an egg. Let go to adopt another."
  } else {
    "You already have a ward. Let it go to adopt another."
  }
}

// Why a wave didn't set her on her way, unless it did.
pub fn for_wave(ant: AntId, answer: Answer) -> Text? {
  name = names.name_of_ant(ant)
  match answer {
    :coming => none
    :on_guard =>
      "{name} heard, but guards another leaf. She leaves slowly, and only for better pay."
    :refused(:own_guard) => "{name} is your ward's guard already."
    :refused(:full) => "{name} is full, and can't take any more pay."
    :refused(:no_offer) => "{name} won't come, because your ward offers nothing."
    :refused(:no_place) => "{name} isn't needed. Your ward has all the guards that it wants."
  }
}
