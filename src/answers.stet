// Makes the reply to a `chart` or `bring` call, once none of its shots is due.
import ./plans { Plans }
import ./protocol { CallId, Charted, Kit, PackingList, Question, result_line }
import ./puppets { Name }
import ./studio { Studio }

pub fn answer(plans: Plans, studio: Studio, id: CallId, question: Question) -> Text {
  match question {
    :chart([name]) => {
      shot = studio.shot(name)
      chart = plans.chart(name, shot.revision)
      result_line(id, Charted { shot: name, puppet: shot.puppet, revision: shot.revision, chart })
    }
    :bring(shots) => result_line(id, packing_list(plans, studio, shots))
  }
}

// ## The list to bring

// Whether the shot is of that puppet, and its current chart says to bring that mouth.
spec fn needs(plans: Plans, studio: Studio, shot: Name, puppet: Name, mouth: Name) -> Bool {
  studio.shots.row(shot)?.puppet == puppet
    and plans.current_chart(studio, shot) is some(chart)
    and chart.bring.has(mouth)
}

spec fn packs(kits: [Kit], puppet: Name, mouth: Name) -> Bool {
  any kit in kits { kit.puppet == puppet and kit.mouths.has(mouth) }
}

// Whether it names as unavailable just those of its mouths that are so now, in the same order.
spec fn warns_truly(studio: Studio, kit: Kit) -> Bool {
  studio.puppets.row(kit.puppet) is some(puppet)
    and kit.unavailable == kit.mouths.filter(mouth => not puppet.is_available(mouth))
}

// Two puppets may have mouths of the same name, so each gets a list of its own.
fn packing_list(plans: Plans, studio: Studio, shots: [Name]) -> PackingList {
  // The list has every mouth that one of the shots needs, under its own puppet, and no others.
  claim if succeeds {
    every puppet: Name, mouth: Name {
      packs(result.puppets, puppet, mouth)
        == any shot in shots { needs(plans, studio, shot, puppet, mouth) }
    }
  }

  // Nothing is listed twice, and a puppet that needs nothing isn't listed.
  claim if succeeds {
    result.puppets.all_distinct(kit => kit.puppet) and every kit in result.puppets {
      not kit.mouths.is_empty() and kit.mouths.all_distinct(mouth => mouth)
    }
  }

  // Nobody is sent for a lost mouth without a warning, or warned of one that's there.
  claim if succeeds {
    every kit in result.puppets { warns_truly(studio, kit) }
  }

  // A shot with no chart is never just left out.
  claim succeeds == every shot in shots { plans.current_chart(studio, shot) is not none }

  distinct = Set.of(shots).keys()
  var kits = Kits()
  for done, name in distinct {
    invariant every shot in distinct[..done] { plans.current_chart(studio, shot) is not none }
    invariant every _, mouths in kits { not mouths.is_empty() }
    invariant every puppet: Name, mouth: Name {
      holds(kits, puppet, mouth)
        == any shot in distinct[..done] { needs(plans, studio, shot, puppet, mouth) }
    }

    shot = studio.shot(name)
    pack(edit kits, shot.puppet, plans.chart(name, shot.revision).bring)
  }

  PackingList { puppets: listed(studio, kits) }
}

// Each puppet's mouths, in order of first use.
type Kits = Map<Name, Set<Name>>

spec fn holds(kits: Kits, puppet: Name, mouth: Name) -> Bool {
  kits.get(puppet) is some(mouths) and mouths.has(mouth)
}

fn pack(edit kits: Kits, owner: Name, needed: [Name]) {
  claim every puppet: Name, mouth: Name {
    holds(kits, puppet, mouth)
      == (holds(old kits, puppet, mouth) or (puppet == owner and needed.has(mouth)))
  }

  if not needed.is_empty() { kits.get_or_insert(owner, Set()).extend(needed) }
}

fn listed(studio: Studio, kits: Kits) -> List<Kit> {
  claim every puppet: Name, mouth: Name {
    packs(result, puppet, mouth) == holds(kits, puppet, mouth)
  }

  kits.entry_list().map(entry => kit_for(studio, entry.key, entry.value.keys()))
}

fn kit_for(studio: Studio, puppet: Name, take mouths: List<Name>) -> Kit {
  available = studio.puppets.read(puppet, owner => owner.available_names())
    else panic("every shot has a puppet")
  Kit { puppet, unavailable: mouths.filter(mouth => not available.has(mouth)), mouths }
}
