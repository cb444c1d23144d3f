// Decides what a sudden step was, from the evidence about it.
import ./ledger { Cause }
import ./notes { Kind }
import ./pace { lightest_swarm }
import ./scale { Step }

// This is a very large prime swarm.
const heaviest_swarm = 6000

// A millimeter on a roof and a landing board is about 300 g, and most of a downpour runs off.
const most_grams_per_mm = 500.0
const most_rain_held = 3000

// `reporting` is how many other scales were working at the time, and `alike` is how many of those
// stepped the same way.
pub data Neighbors { reporting: Size = 0, alike: Size = 0 }

pub type Aftermath = lasted | came_back | too_soon

// A step is *brisk* if it starts in flying hours and has a flying pace. It's *early* if it starts
// while the foragers are still setting out.
pub data Evidence {
  noted: Kind? = none,
  rain_mm: F64 = 0.0,
  neighbors: Neighbors = Neighbors {},
  is_daytime: Bool,
  is_brisk: Bool,
  is_early: Bool,
}

// The bees' own changes all start as :resting, until the day's turning points are known.
pub table Verdict | cause: Cause | summary: Str {
  bees            | :resting     | "The bees' own"
  noted           | :handling    | "Your handling"
  rain            | :rain        | "Rain"
  shared          | :shared      | "Neighbors moved too"
  passing         | :unexplained | "Came and went"
  rise            | :unexplained | "Unexplained rise"
  night_drop      | :unexplained | "Not swarming hours"
  small_drop      | :unexplained | "Too small for a swarm"
  heavy_drop      | :unexplained | "Too heavy for a swarm"
  watching        | :unexplained | "Watching: will it last?"
  swarm           | :swarm       | "Possible swarm"
}

pub fn judge(step: Step, evidence: Evidence, aftermath: Aftermath) -> Verdict {
  claim (result == :noted) == (evidence.noted is not none)
  claim if result == :rain { step.is_gradual }
  claim if result == :bees { evidence.is_brisk }

  // **Rule 4.** A notice is raised for just these steps.
  claim (result == :swarm)
    == (-6000 <= step.grams <= -700
      and evidence.is_daytime
      and not (evidence.is_brisk and evidence.is_early)
      and aftermath == :lasted
      and evidence.noted is none
      and evidence.neighbors.alike * 2 <= evidence.neighbors.reporting)

  usual = usual_verdict(step, evidence, aftermath)
  if evidence.is_brisk and not outranks_foragers(usual, evidence.is_early) { :bees } else { usual }
}

// Whether a brisk step keeps this verdict.
table outranks_foragers(verdict: Verdict, is_early: Bool) -> Bool {
  :noted or :rain or :passing | _     => true
  :swarm or :watching         | false => true
  _                           | _     => false
}

fn usual_verdict(step: Step, evidence: Evidence, aftermath: Aftermath) -> Verdict {
  if explanation(step, evidence) is some(verdict) { return verdict }
  if aftermath is :came_back { return :passing }
  if step.grams > 0 { return :rise }
  if step.grams > -lightest_swarm { return :small_drop }
  if step.grams < -heaviest_swarm { return :heavy_drop }
  if not evidence.is_daytime { return :night_drop }
  if aftermath is :too_soon { :watching } else { :swarm }
}

// What accounts for a step as soon as it happens, whatever the weight does next.
pub fn explanation(step: Step, evidence: Evidence) -> Verdict? {
  if evidence.noted is not none { return :noted }
  if could_be_rain(step, evidence.rain_mm) { return :rain }
  if evidence.neighbors.alike * 2 > evidence.neighbors.reporting { return :shared }
  none
}

fn could_be_rain(step: Step, mm: F64) -> Bool {
  0 < step.grams <= most_rain_grams(mm) and step.is_gradual
}

// The most weight that this much rain could leave on a hive.
pub fn most_rain_grams(mm: F64) -> Int {
  (mm * most_grams_per_mm).to_int_clamped(0, most_rain_held)
}
