// One strain sensor, and what's known of its health.

// A sensor's radio address.
pub type SensorId = Int where 1 <= it <= 255

// Beams are matched by name, so a name has only one spelling.
pub type Beam = Text where is_beam_name(it), "must be 1 to 64 of a-z, 0-9, - and _"

fn is_beam_name(name: Str) -> Bool {
  1 <= name.size <= 64 and name.bytes.all(c => c is 'a'..='z' | '0'..='9' | '-' | '_')
}

pub data Sensor { beam: Beam }
