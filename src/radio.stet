// Which radios hear each other, and so which can be linked and which interfere.
import server/store

// The address of a sensor or of the gateway.
pub type Address = Int where 0 <= it <= 255

pub const gateway: Address = 0

// One reading sent over one hop, which takes one slot.
pub data Transmission { sender: Address, receiver: Address }

// What the radios have said that they hear. A link needs the latest word of both its ends, but one
// report from either is enough to show interference, since a signal that faded may come back.
pub type Survey {
  hears_now: Map<Address, Set<Address>> = Map(),
  ever_in_range: Set<(Address, Address)> = Set(),
}

pub Survey is store.Row
pub Survey is Equal

pub fn Survey.new() -> Survey { Survey {} }

fn pair(a: Address, b: Address) -> (Address, Address) {
  if a <= b { (a, b) } else { (b, a) }
}

// Whether either radio has ever heard the other.
pub fn Survey.in_range(self, a: Address, b: Address) -> Bool { @ever_in_range.has(pair(a, b)) }

// Whether the speaker is in the listener's latest report.
pub fn Survey.hears(self, listener: Address, speaker: Address) -> Bool {
  @hears_now.get(listener) is some(speakers) and speakers.has(speaker)
}

pub fn Survey.has_link(self, a: Address, b: Address) -> Bool { @hears(a, b) and @hears(b, a) }

pub fn Survey.record(edit self, listener: Address, speakers: [Address]) {
  // What's reported is known from then on, in both directions.
  claim every speaker in speakers {
    @in_range(listener, speaker) and @in_range(speaker, listener)
  }

  claim every a: Address, b: Address {
    if (old self).in_range(a, b) { @in_range(a, b) }
  }

  // A report replaces the listener's last one, and a link needs the word of both its ends.
  claim every a: Address, b: Address {
    @hears(a, b) == if a == listener { speakers.has(b) } else { (old self).hears(a, b) }
  }

  claim every other: Address {
    @has_link(listener, other) == (speakers.has(other) and @hears(other, listener))
  }

  @hears_now[listener] = Set.of(speakers)
  for speaker in speakers { @ever_in_range.add(pair(listener, speaker)) }
}

// Forgets a radio that has been taken off the bridge.
pub fn Survey.forget(edit self, address: Address) {
  claim every a: Address, b: Address {
    @in_range(a, b) == ((old self).in_range(a, b) and a != address and b != address)
  }

  _ = @hears_now.swap_remove(address)
  for _, edit speakers in @hears_now { _ = speakers.swap_remove(address) }
  @ever_in_range.retain(((a, b)) => a != address and b != address)
}

// Whether all the interference in `earlier` is still known, but for that of radios that are gone.
pub fn Survey.remembers(self, earlier: Survey, is_gone: fn(Address) -> Bool) -> Bool {
  not earlier.ever_in_range.any(((a, b)) => {
    not @in_range(a, b) and earlier.in_range(a, b) and not is_gone(a) and not is_gone(b)
  })
}

fn Transmission.involves(self, address: Address) -> Bool {
  @sender == address or @receiver == address
}

// A radio does one thing at a time, and can't receive while another sender is in its range.
pub fn Survey.interfere(self, a: Transmission, b: Transmission) -> Bool {
  a.involves(b.sender)
    or a.involves(b.receiver)
    or @in_range(a.sender, b.receiver)
    or @in_range(b.sender, a.receiver)
}
