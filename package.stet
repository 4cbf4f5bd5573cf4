stet 56 sha384:658c0ceddce032c2ec93ad0d6c2df790ca35b82e3f3ce2910de0543e517042ed50e513aa28f6096ac7d51be6bb79e9c1

// The sites that the page may load from or send to. It checks each address against this as it runs (stet doc NEEDS, Pages).
limits site
  may connect to self

  // Ants can't detect an unsuitable leaf. Only the fungus and the viewer may know, and the ants'
  // code can't ask either of them.
  only site/src/rules/fungus, site/src/draw/, site/src/viewer/ may use site/src/rules/sap.is_harmful
  only site/src/rules/fungus, site/src/viewer/counting may use site/src/rules/fungus.is_doing_harm
  only site/src/world/habitat may use site/src/rules/fungus.Fungus.digest
  only site/src/app, site/src/draw/, site/src/viewer/ may use site/src/draw/, site/src/viewer/

  // An ant may know whether a patch is failing, but never how sick it is.
  only site/src/rules/fungus, site/src/draw/garden may use site/src/rules/veil.lift

  // No ant may know which bush a fragment came from, or where a rumor began.
  only site/src/viewer/counting may use site/src/rules/origin.bush_of
  only site/src/viewer/patch_card, site/src/viewer/bush_card may use site/src/viewer/counting.bush_row
  only site/src/viewer/tracing may use site/src/rules/rumor.follow

  // A bush is spoiled or cured only by the viewer, or as a garden is set up.
  only site/src/viewer/session, site/src/viewer/mystery may use site/src/world/world.World.set_harmful

  // A fragment moves only by an ant's own two methods, whose callers have to prove that it may.
  only site/src/world/ant may use site/src/rules/harvest.Harvest.pick_up, site/src/rules/harvest.Harvest.set_down

  // A suspicion is only picked up at a patch, at the heap, or from an ant who's touching.
  only site/src/world/gardening may use site/src/rules/suspicion.Suspicions.witness
  only site/src/world/gardening, site/src/world/gossip may use site/src/rules/suspicion.Suspicions.tell

ui site/
