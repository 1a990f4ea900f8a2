// What can be measured and mixed with a trial's pipettes. The planner and the check of its plan
// both go by this, and it follows from the trial alone, so the planner can't narrow it.
import ./dosing { Shelf }
import ./mixing { Mixer }
import ./rack { Rack }
import ./trial { Trial }

// `everything` has each stock, and each dilution that can be made of it.
pub type Bench {
  pub readonly trial: Trial,
  pub readonly rack: Rack,
  pub readonly mixer: Mixer,
  pub readonly everything: Shelf,
}
  claim @rack.pipettes == @trial.pipettes
  claim @mixer.pipettes == @trial.pipettes and @mixer.settings == @trial.settings
  claim can_be_mixed(@trial, @mixer, @everything)

pub spec fn can_be_mixed(trial: Trial, mixer: Mixer, shelf: Shelf) -> Bool {
  shelf.size == trial.stocks.size and every sources in shelf { mixer.is_series(sources) }
}

pub fn Bench.new(trial: Trial) -> Bench {
  claim result.trial == trial

  var largest = trial.settings.largest_batch
  for bath in trial.baths { largest = max(largest, bath.volume) }
  rack = Rack.new(trial.pipettes, largest.units)
  mixer = Mixer.new(rack, trial.settings)
  everything = List.filled(trial.stocks.size, mixer.reach(mixing.factors))
  Bench { trial, rack, mixer, everything }
}
