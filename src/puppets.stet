// A puppet, and the replacement mouths that it owns.

pub const max_mouths = 1_000

// The name of a puppet, a mouth, a shot or a sound. Names are compared exactly.
pub type Name = Text where 1 <= it.size <= 64, "must be 1 to 64 bytes long"

pub data Mouth {
  name: Name,
  sounds: List<Name> = [],  // The sounds that it was sculpted for.
  near: List<Name> = [],    // The sounds that it can pass for.
  closed: Bool = false,     // Whether its lips are closed.
  available: Bool = true,   // A lost or broken mouth is still owned, but is never chosen.
}

// How well a mouth shows a sound.
pub type Fit = exact | near | wrong

pub fn Mouth.fit(self, sound: Name) -> Fit {
  if @sounds.has(sound) { :exact } else if @near.has(sound) { :near } else { :wrong }
}

pub type Mouths = List<Mouth>
  where it.size <= max_mouths, "must have at most 1000 mouths",
    has_distinct_names(it), "can't have two mouths with the same name",
    it.any(mouth => mouth.available), "must have an available mouth"

pub data Puppet { mouths: Mouths }

pub spec fn Puppet.owns(self, name: Name) -> Bool {
  any mouth in @mouths { mouth.name == name }
}

pub spec fn Puppet.is_closed(self, name: Name) -> Bool {
  any mouth in @mouths { mouth.name == name and mouth.closed }
}

pub spec fn Puppet.is_available(self, name: Name) -> Bool {
  any mouth in @mouths { mouth.name == name and mouth.available }
}

pub spec fn Puppet.shows(self, name: Name, sound: Name) -> Bool {
  any mouth in @mouths { mouth.name == name and mouth.sounds.has(sound) }
}

pub spec fn Puppet.passes_for(self, name: Name, sound: Name) -> Bool {
  any mouth in @mouths { mouth.name == name and mouth.near.has(sound) }
}

// Returns each mouth's place in the list, by its name.
pub fn Puppet.positions(self) -> Map<Name, Size> {
  claim every name: Name { result.has(name) == @owns(name) }
  claim every name, at in result { at < @mouths.size and @mouths[at].name == name }

  var positions = Map<Name, Size>()
  for at, mouth in @mouths { positions[mouth.name] = at }
  positions
}

pub fn Puppet.available_names(self) -> Set<Name> {
  claim every name: Name { result.has(name) == @is_available(name) }

  var names = Set<Name>()
  for mouth in @mouths {
    if mouth.available { names.add(mouth.name) }
  }

  names
}

// Whether there's a closed mouth that can be chosen.
pub fn Puppet.can_close(self) -> Bool { @mouths.any(mouth => mouth.available and mouth.closed) }

fn has_distinct_names(mouths: [Mouth]) -> Bool {
  every later in 0..mouths.size {
    every earlier in 0..later { mouths[earlier].name != mouths[later].name }
  }
}
