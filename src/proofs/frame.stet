// How booking a hop changes a frame's counts.
part of frame

proof fn one_more_hop(
  earlier: [List<Transmission>],
  slots: [List<Transmission>],
  at: Int,
  hop: Transmission,
) {
  require slots.size == earlier.size, 0 <= at < slots.size
  require slots[at] == earlier[at] + [hop]
  require every other in 0..slots.size { other == at or slots[other] == earlier[other] }
  claim every radio in 1..256 {
    every from in 0..=slots.size {
      sent(slots[from..], radio)
          == sent(earlier[from..], radio) + (if from <= at and hop.sender == radio { 1 } else { 0 })
        and received(slots[from..], radio)
          == received(earlier[from..], radio)
            + (if from <= at and hop.receiver == radio { 1 } else { 0 })
    }
  }
}
