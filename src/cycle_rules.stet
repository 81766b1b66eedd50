// The rules that Analyzer.run_cycle is proved to keep, with a function for each. `start` and `end`
// are the analyzer before and after the cycle.
//
// None of this runs. It repeats the code's figures on purpose, so that one slip can't change both.
part of analyzer

// When reference gas is due.
spec fn keeps_the_schedule(start: Analyzer, end: Analyzer, cycle: Cycle) -> Bool {
  end.samples_per_reference == start.samples_per_reference
    // It's due when no samples are left, and any rejection leaves none.
    and (cycle.stream is :sample) == (start.samples_left > 0)
    and if cycle.outcome is :rejected(_) { end.samples_left == 0 }
    // A published reference run starts the count again.
    and if is_published(cycle, :reference) { end.samples_left == end.samples_per_reference }
    // A published sample uses up one, or all that are left if its methane has moved by over 2%.
    and every Sequencer.run(_, _) returned found {
      if is_published(cycle, :sample) {
        named = sample_peaks(found, cycle, end.calibration)
        has_stayed = has_methane_within(named, end.calibration, percent: 2)
        end.samples_left == if has_stayed { start.samples_left - 1 } else { 0 }
      }
    }
}

// What the valves are told to do.
spec fn works_the_valves(cycle: Cycle) -> Bool {
  // A cycle is one run, of the gas that it names.
  Sequencer.run.calls.size == 1
    and Instrument.select called
    and every Instrument.select(chosen) returned _ { chosen == cycle.stream }
    // The backflush valve switches once after an injection, on the very tick that the cycle names.
    and Instrument.inject.calls.size <= 1
    and Instrument.backflush.calls.size == Instrument.inject.calls.size
    and after Instrument.inject() returned _ { Instrument.read.calls.size == 15_000 }
    and after Instrument.backflush() returned _ {
      Instrument.read.calls.size == 15_000 - cycle.backflush_tick
    }
}

// What follows from readings that can't be trusted.
spec fn heeds_the_readings(start: Analyzer, end: Analyzer, cycle: Cycle) -> Bool {
  has_moved_valve = end.backflush_tick != start.backflush_tick

  // A run that the sequencer rejects keeps its reason, and leaves the valve's time alone.
  every Sequencer.run(_, _) failed reason {
    cycle.outcome == :rejected(reason) and not has_moved_valve
  }
    // Nothing is published, and the valve's time isn't moved, unless the valve was where it should
    // be in every reading of the run. A run in which it was is never said to have had it elsewhere.
    and if cycle.outcome is :published(_) or has_moved_valve {
      Instrument.inject called and has_kept_position(cycle.backflush_tick)
    }
    and if cycle.outcome is :rejected(:valve_out_of_position) {
      Instrument.inject called and not has_kept_position(cycle.backflush_tick)
    }
}

// The backflush valve's time. The claim on Analyzer adds what it is whenever a sample may be run.
spec fn times_the_valve(start: Analyzer, end: Analyzer, cycle: Cycle) -> Bool {
  used_tick = cycle.backflush_tick

  // A cycle runs with the time that it finds. Nothing lets go of a held valve or moves it, and only
  // reference gas moves a free one.
  used_tick == start.backflush_tick
    and end.holds_valve == start.holds_valve
    and if end.holds_valve or cycle.stream is :sample { end.backflush_tick == used_tick }
    // If a reference run's peaks give a time, a free valve moves there, even after a rejection. A
    // held one that's over 4% from that time rejects the run, with the time as the reason.
    and every Sequencer.run(_, _) returned found {
      if cycle.stream is :reference {
        named = reference_peaks(found, cycle)
        if not end.holds_valve {
          end.backflush_tick == if can_time_valve(named) { right_tick(named) } else { used_tick }
        } else if can_time_valve(named) and not was_well_timed(named, used_tick) {
          cycle.outcome is :rejected(:held_valve_mistimed(tick)) and tick == right_tick(named)
        }
      }
    }
    // A published reference run had its valve within 4% of the time that its own peaks call for.
    and if is_published(cycle, :reference) {
      any Sequencer.run(_, _) returned found {
        was_well_timed(reference_peaks(found, cycle), used_tick)
      }
    }
    // Held or not, the valve never cuts into a published sample's pentane or lets its hexane
    // through, as far as the time of its own pentane peak shows.
    and if is_published(cycle, :sample) {
      any Sequencer.run(_, _) returned found {
        named = sample_peaks(found, cycle, end.calibration)
        end.suits_valve(named)
          and if peak_of(named, :pentane) is some(pentane) {
            is_between_pentane_and_hexane(used_tick, pentane.tick)
          }
      }
    }
}

// What a published run's peaks have to show.
spec fn publishes_only_good_runs(end: Analyzer, cycle: Cycle) -> Bool {
  if cycle.outcome is :published(measured) {
    any Sequencer.run(_, _) returned found {
      // The run wasn't cut off, and its peaks were named in order and left little area
      // unidentified.
      not found.is_cut_off
        and any name_peaks(peaks, _, _, _) returned named {
          peaks == found.peaks and is_in_order(named) and not has_excessive_unidentified_area(named)
        }
        and match cycle.stream {
          :sample => is_good_sample(sample_peaks(found, cycle, end.calibration), end.calibration)
          :reference => factory.fills_loop(reference_peaks(found, cycle), percent: 20)
            and matches_certificate(measured)
        }
    }
  }
}

// A run that's within every limit is published.
spec fn publishes_every_good_run(end: Analyzer, cycle: Cycle) -> Bool {
  every Sequencer.run(_, _) returned found {
    is_good = not found.is_cut_off and match cycle.stream {
      :sample => {
        named = sample_peaks(found, cycle, end.calibration)
        is_good_sample(named, end.calibration) and end.suits_valve(named)
      }
      :reference => {
        named = reference_peaks(found, cycle)
        is_good_reference(named) and was_well_timed(named, cycle.backflush_tick)
      }
    }

    if is_good { cycle.outcome is :published(_) }
  }
}

// Where the published shares come from.
spec fn measures_by_the_last_reference(start: Analyzer, end: Analyzer, cycle: Cycle) -> Bool {
  // Only a published reference run changes the calibration.
  (is_published(cycle, :reference) or end.calibration == start.calibration)
    // A sample's shares are its own peaks' by the calibration. A reference run's are its peaks' by
    // the factory's figures, and those peaks become the calibration.
    and if cycle.outcome is :published(measured) {
      any Sequencer.run(_, _) returned found {
        match cycle.stream {
          :sample => end.calibration.gives(sample_peaks(found, cycle, end.calibration), measured)
          :reference => {
            named = reference_peaks(found, cycle)
            factory.gives(named, measured) and end.calibration.is_from(named)
          }
        }
      }
    }
}

// The rest of this file defines the terms that those rules use.

spec fn is_published(cycle: Cycle, stream: Stream) -> Bool {
  cycle.stream == stream and cycle.outcome is :published(_)
}

// A reference run's peaks are named by the factory's pattern, and a sample's by the calibration's.
spec fn reference_peaks(found: Chromatogram, cycle: Cycle) -> [NamedPeak] {
  name_peaks(found.peaks, factory.ticks, cycle.backflush_tick, :wide)
}

spec fn sample_peaks(found: Chromatogram, cycle: Cycle, calibration: Calibration) -> [NamedPeak] {
  name_peaks(found.peaks, calibration.ticks, cycle.backflush_tick, :narrow)
}

spec fn was_well_timed(named: [NamedPeak], used_tick: Int) -> Bool {
  can_time_valve(named) and is_within_percent(used_tick, right_tick(named), percent: 4)
}

// A good sample has methane, and each of its named peaks but C6+ came within 4% of its time in the
// calibration.
spec fn is_good_sample(named: [NamedPeak], calibration: Calibration) -> Bool {
  has_methane_within(named, calibration, percent: 4)
    and has_peaks_within(named, calibration, percent: 4)
    and not has_excessive_unidentified_area(named)
    and calibration.fills_loop(named, percent: 3)
}

// A held valve has to be in the gap that a sample's pentane shows. If the sample has C6+ but no
// pentane, that's taken to have moved twice as far as its methane.
spec fn Analyzer.suits_valve(self, named: [NamedPeak]) -> Bool {
  if not @holds_valve { return true }
  if peak_of(named, :pentane) is some(pentane) {
    return is_between_pentane_and_hexane(@backflush_tick, pentane.tick)
  }

  if peak_of(named, :heavies) is none { return true }
  methane = peak_of(named, :methane) else return false
  usual = @calibration.ticks[Int(Component.methane)]
  stretched = @calibration.ticks[Int(Component.pentane)] * (usual + 2 * (methane.tick - usual))
  usual != 0 and is_between_pentane_and_hexane(@backflush_tick, stretched / usual)
}

// From 8.58% of the time of pentane's peak, to 10.42% of it less 0.86 seconds.
spec fn is_between_pentane_and_hexane(backflush_tick: Int, pentane_tick: Int) -> Bool {
  858 * pentane_tick <= 10_000 * backflush_tick <= 1042 * pentane_tick - 430_000
}

spec fn has_methane_within(named: [NamedPeak], calibration: Calibration, percent: Int) -> Bool {
  methane = peak_of(named, :methane) else return false
  is_within_percent(methane.tick, calibration.ticks[Int(Component.methane)], percent)
}

spec fn has_peaks_within(named: [NamedPeak], calibration: Calibration, percent: Int) -> Bool {
  every each in named {
    if each.component is some(component) and component is not :heavies {
      is_within_percent(each.peak.tick, calibration.ticks[Int(component)], percent)
    }
  }
}
