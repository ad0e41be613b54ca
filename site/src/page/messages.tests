test for_wave {
  0, :coming              => none
  0, :on_guard            => "Ant 1 heard, but guards another leaf. She leaves slowly, and only for better pay."
  1, :refused(:own_guard) => "Ant 2 is your ward's guard already."
  2, :refused(:full)      => "Ant 3 is full, and can't take any more pay."
  3, :refused(:no_offer)  => "Ant 4 won't come, because your ward offers nothing."
  43, :refused(:no_place) => "Ant 44 isn't needed. Your ward has all the guards that it wants."
}
