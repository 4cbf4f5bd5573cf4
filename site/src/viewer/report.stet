// The figures that the panel shows.
import fields
import ../rules/clock
import ../rules/harvest { Accounts, patch_count }
import ../rules/sap
import ../rules/species { Species }
import ../world/world { World }
import ./chronicle { Entry }
import ./rivers { Band }
import ./session { Session }
import ./tracing { Cause }

// A color counts as shunned, or as suspected, when this percentage of the foragers won't cut it.
pub const shunned_from = 50
pub const suspected_from = 10

pub data Standing { color: Text, shunning: Int, verdict: Text }
pub Standing is fields.Fields

// `causes` has a list for each color.
pub data Report {
  time: Text,
  standings: List<Standing>,
  causes: List<List<Cause>>,
  failing_patches: Int,
  rivers: List<Band>,
  rivers_room: Int,
  rivers_since: Text,
  accounts: Accounts,
  entries: List<Entry>,
  is_mystery: Bool,
}

pub fn of(session: Session) -> Report {
  (habitat, is_mystery) = (session.world.habitat, session.mystery is not none)
  Report {
    time: clock.time_of(habitat.now),
    standings: Species.all.map(species => standing_of(species, session.world, is_mystery)),
    causes: Species.all.map(species => tracing.causes(species, session.world)),
    failing_patches: habitat.fungi.count(fungus => fungus.is_failing()),
    rivers: session.rivers.bands(),
    rivers_room: session.rivers.room(),
    rivers_since: clock.time_of(session.rivers.since),
    accounts: habitat.harvest.accounts(),
    entries: session.chronicle.entries.map(entry => if is_mystery {
      Entry { ..entry, aside: "" }
    } else {
      entry
    }),
    is_mystery,
  }
}

fn standing_of(species: Species, world: World, is_mystery: Bool) -> Standing {
  truth = truth_about(species, world)
  shunning = world.shunning(species)
  Standing {
    color: species.label,
    shunning,
    verdict: verdict(if is_mystery and truth != :unplanted { :secret } else { truth }, shunning),
  }
}

// Where a color has harmful leaves. The garden lags hours behind a bush that's spoiled or cured.
pub data Harm { is_on_a_bush: Bool, is_in_garden: Bool }

pub fn harm_of(species: Species, world: World) -> Harm {
  (bushes, harvest) = (world.habitat.bushes, world.habitat.harvest)
  Harm {
    is_on_a_bush: bushes.any((_, bush) => bush.species == species and sap.is_harmful(bush.sap)),
    is_in_garden: any patch in 0..patch_count {
      harvest.pile(:patch(patch)).items
        .any(item => item.fragment.species == species and sap.is_harmful(item.fragment.sap))
    },
  }
}

pub fn Harm.is_anywhere(self) -> Bool { @is_on_a_bush or @is_in_garden }

type Truth = harmful | harmless | unplanted | secret

fn truth_about(species: Species, world: World) -> Truth {
  if not world.habitat.bushes.any((_, bush) => bush.species == species) { return :unplanted }
  if harm_of(species, world).is_anywhere() { :harmful } else { :harmless }
}

table verdict(truth: Truth, shunning: Int) -> Str {
  :unplanted | _                    => "Not planted"
  :harmful   | shunned_from..=100   => "Found out"
  :harmful   | suspected_from..=100 => "Suspected"
  :harmful   | _                    => "Undetected"
  :harmless  | shunned_from..=100   => "Wrongly shunned"
  :harmless  | suspected_from..=100 => "Wrongly suspected"
  :harmless  | _                    => "Trusted"
  :secret    | shunned_from..=100   => "Shunned"
  :secret    | suspected_from..=100 => "Suspected"
  :secret    | _                    => "Trusted"
}

// An area in square millimeters, as square centimeters. Nothing is rounded, so the figures add up.
pub fn square_centimeters(area: Int) -> Text {
  "{(area / 100).with_commas()}.{(area % 100).zero_pad(2)}"
}

test square_centimeters {
  0      => "0.00"
  123405 => "1,234.05"
}
