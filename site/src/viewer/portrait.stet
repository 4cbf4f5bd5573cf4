// A card about the ant that the viewer is following: what she's doing, and what she has heard.
import browser
import icons { Icon }
import ../rules/clock { ticks_per_hour, ticks_per_second }
import ../rules/harvest { AntId, patch_number }
import ../rules/rumor { Complaint }
import ../rules/species { Species }
import ../rules/suspicion { Source }
import ../world/ant { Ant }
import ../world/habitat { Habitat }
import ../world/world { World }
import ./inspector { Link }
import ./more { Fold }
import ./tracing

// `began` says where and when, and how many tellings away that is.
pub data Grudge { key species: Species, text: Text, began: Text, complaint: Frozen<Complaint> }
pub data Portrait { name: Text, doing: Text, grudges: List<Grudge> }

pub fn of(id: AntId, world: World) -> Portrait {
  ant = world.ants[id]
  Portrait {
    name: "{if ant.is_gardener() { "Gardener" } else { "Forager" }} {id + 1}",
    doing: doing(ant, world.habitat),
    grudges: Species.all.filter_map(species => grudge(ant, species, world.habitat)),
  }
}

fn doing(ant: Ant, habitat: Habitat) -> Text {
  if habitat.harvest.load(ant.id) is some(load) {
    goal = if ant.task is :hauling | :dumping { "heap" } else { "garden" }
    return "Carrying {load.area} mm² of {load.species.name} to the {goal}."
  }

  match ant.task {
    :seeking(id) if habitat.bushes.get(id) is some(bush) =>
      "Following the {bush.species.name} trail."
    :browsing(_) | :climbing(_, _) => "Choosing a leaf."
    :cutting(_, _) => "Cutting."
    :tending(_) => "Tending the fungus."
    :resting => "Resting at home."
    else => "Going home with nothing."
  }
}

fn grudge(ant: Ant, species: Species, habitat: Habitat) -> Grudge? {
  aversion = habitat.suspicions.aversion(ant.id, species)
  heard = try tracing.of(ant.id, species, habitat.suspicions)
  snapshot = heard.complaint.snapshot
  tellings = if heard.tellings == 0 {
    "no tellings"
  } else {
    heard.tellings.with_noun("telling", "tellings")
  }

  feeling = if ant.shuns(species, habitat.suspicions) { "Shuns" } else { "Doubts" }
  hours = (aversion.strength * ticks_per_second).ceil_div(ticks_per_hour).with_noun("hour", "hours")
  Grudge {
    species,
    text: "{feeling} {species.name}. She {origin(aversion.source)}, and will forget within {hours} if nothing reminds her.",
    began: "Patch {patch_number(snapshot.patch)}, {clock.time_of(snapshot.time)}, {tellings}",
    complaint: heard.complaint,
  }
}

table origin(source: Source) -> Str {
  :garden   => "saw a patch failing"
  :nestmate => "heard it from a nestmate"
  :heap     => "smelled it at the heap"
}

pub view AboutAnt(portrait: Portrait, on.close) {
  var box: HTMLElement? = none

  <section class="portrait" aria-label="The ant that you're following" on.mount={@box = element}>
    <header>
      <h2>{portrait.name}</h2>
      <button class="ghost icon small" aria-label="Stop following" on.click={on.close()}>
        <Icon name={icons.x}/>
      </button>
    </header>
    <p>{portrait.doing}</p>
    if portrait.grudges.is_empty() { <p class="muted">"She suspects nothing."</p> }
    for grudge in portrait.grudges {
      <div class="grudge {grudge.species.name}">
        <p>{grudge.text}</p>
        <Link
          complaint={grudge.complaint}
          aria-label="{grudge.began}: see the complaint about {grudge.species.name}"
        >
          {grudge.began}
        </Link>
      </div>
    }
    <Fold card={@box}/>
  </section>
}
