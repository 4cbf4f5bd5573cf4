// The colony's story so far, which is written by watching the world once a second.
import ../rules/clock { ticks_per_second }
import ../rules/harvest { PatchId, patch_number }
import ../rules/rumor { Complaint }
import ../rules/species { Species, species_count }
import ../world/world { World }
import ./report { Harm, harm_of, shunned_from, suspected_from }
import ./tracing

const entries_kept = 30

// `aside` is what the viewer knows and the ants don't, and `complaint` is what an entry opens.
pub data Entry {
  key number: Int,
  time: Text,
  species: Species?,
  text: Text,
  aside: Text,
  complaint: Frozen<Complaint>?,
}

// How far the story of one color has got. Each step is told once.
type Chapter = trusted | blamed | shunned

// The newest entry comes first.
pub type Chronicle {
  pub readonly entries: List<Entry> = [],
  chapters: [Chapter; species_count] = [:trusted; species_count],
}

pub fn Chronicle.new() -> Chronicle { Chronicle {} }

pub fn Chronicle.write(
  edit self,
  now: Size,
  species: Species?,
  text: Str,
  aside: Str = "",
  complaint: Frozen<Complaint>? = none,
) {
  number = (@entries.first()?.number else 0) + 1
  @entries.insert(0, Entry { number, time: clock.time_of(now), species, text, aside, complaint })
  @entries.truncate(entries_kept)
}

pub fn Chronicle.observe(edit self, world: World) {
  if world.habitat.now % ticks_per_second != 0 { return }
  for species in Species.all {
    chapter = @chapters[Int(species)]
    next = next_chapter(chapter, species, world)
    if next == chapter { continue }

    @chapters[Int(species)] = next
    complaint = if next == :blamed {
      tracing.chief_complaint(species, world.habitat.suspicions)
    } else {
      none
    }

    (text, aside) = tell(chapter, next, species, harm_of(species, world), complaint?.snapshot.patch)
    @write(world.habitat.now, species, text, aside: aside, complaint: complaint)
  }
}

fn next_chapter(chapter: Chapter, species: Species, world: World) -> Chapter {
  (shunning, evidence) = (world.shunning(species), world.habitat.suspicions.evidence(species))
  match chapter {
    :trusted if evidence >= 30 => :blamed
    :blamed if shunning >= shunned_from => :shunned
    :blamed if evidence < 15 => :trusted
    :shunned if shunning < suspected_from and evidence < 30 => :trusted
    else => chapter
  }
}

fn tell(from: Chapter, to: Chapter, species: Species, harm: Harm, patch: PatchId?) -> (Text, Text) {
  color = species.name
  match to {
    :blamed => (
      "Patch {patch_number(patch else panic("there's evidence, but no aversion"))} is failing, and the gardeners blame {color}.",
      if harm.is_in_garden {
        "They're right."
      } else if harm.is_on_a_bush {
        "No {color} in the garden is harmful."
      } else {
        "No {color} bush is harmful."
      },
    )
    :shunned => (
      "Word has spread, and most foragers refuse {color}.",
      if harm.is_anywhere() { "" } else { "It's doing no harm." },
    )
    :trusted if from == :blamed => ("The rumor about {color} has died away.", "")
    :trusted => (
      "The colony has forgotten its fear of {color}.",
      if harm.is_on_a_bush { "It's as harmful as ever." } else { "" },
    )
  }
}
