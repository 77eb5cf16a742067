// A loading stage: one weight that goes on the bridge, and the beams that matter most under it.
import json { Json }
import ./sensor { Beam }

pub type StageName = Text where 1 <= it.char_count() <= 200
pub type CriticalBeams = List<Beam> where 1 <= it.size <= 255
pub type WeightKg = Int where 0 <= it <= 10_000

pub data Stage {
  name: StageName,
  critical_beams: CriticalBeams,
  weight_kg: WeightKg = 0,
  loaded_at: Moment? = none,
  // Later loads have greater ids, whatever the clock does. One from before these were kept has "".
  load_id: Text = "",
  unloaded_at: Moment? = none,
} where unloaded_at is none or loaded_at is not none

// Whether its weight is on the bridge now.
pub fn Stage.is_on(self) -> Bool { @loaded_at is not none and @unloaded_at is none }

// Sorts stages in the order that they were loaded.
pub fn Stage.load_rank(self) -> (Text, Moment) {
  (@load_id, @loaded_at else panic("the stage has been loaded"))
}

// New values for some of a stage's fields. One that's left out stays as it was.
pub data Correction { name: StageName?, critical_beams: CriticalBeams?, weight_kg: WeightKg? }
pub Correction is Json { null_is_none = false }

pub fn Stage.corrected(self, correction: Correction) -> Stage {
  // Each field that's named takes its new value, and no other changes.
  claim result.name == (correction.name else @name)
  claim result.critical_beams == (correction.critical_beams else @critical_beams)
  claim result.weight_kg == (correction.weight_kg else @weight_kg)
  claim self
    == Stage { ..result, name: @name, critical_beams: @critical_beams, weight_kg: @weight_kg }

  Stage {
    ..self,
    name: correction.name else @name,
    critical_beams: correction.critical_beams else @critical_beams,
    weight_kg: correction.weight_kg else @weight_kg,
  }
}
