// Which lanes to blank in each of a crash report's registers.

import ./mask { LaneMask }

const max_name_size = 16
pub const name_chars = ascii_set_where(c => c is 'a'..='z' | 'A'..='Z' | '0'..='9' | '_')

pub type Plan { masks: Map<Text, LaneMask> }
  claim every name, _ in @masks { is_name(name) }

// Why a plan was rejected. Each case has the place of the entry, counted from 0.
pub type BadPlan = bad_name(Int) | repeated_name(Int)

BadPlan is Shown {
  fn text(self) -> Text {
    match self {
      :bad_name(place) =>
        "bad name at place {place}: expected 1 to 16 ASCII letters, digits or underscores"
      :repeated_name(place) => "repeated name at place {place}"
    }
  }
}

// Makes a plan from each register's name and mask. Case matters in a name.
pub fn Plan.new(registers: [(Str, LaneMask)]) -> Plan fails BadPlan {
  claim succeeds == is_plan(registers)
  claim if succeeds { result.has_just(registers) }
  claim if fails bad { is_first_bad_entry(registers, bad) }

  var plan = Plan { masks: Map() }
  for place, (name, mask) in registers {
    if not (1 <= name.size <= max_name_size) or name.skip(0, name_chars) < name.size {
      fail :bad_name(place)
    }

    if plan.masks.has(name) { fail :repeated_name(place) }
    plan.masks[name] = mask
  }

  plan
}

// The register's mask, or none if the plan doesn't list it.
pub fn Plan.mask_for(self, name: Str) -> LaneMask? {
  claim if result is not none { is_name(name) }

  @masks.get(name)
}

pub spec fn is_name(name: [u8]) -> Bool {
  1 <= name.size <= 16 and every c in name { digit_of(c) < 36 or c == '_' }
}

// Whether every name is good, and none is repeated.
pub spec fn is_plan(registers: [(Str, LaneMask)]) -> Bool {
  every place, register in registers {
    is_name(register.0) and every earlier in 0..place { registers[earlier].0 != register.0 }
  }
}

// Whether the plan gives each of these registers its own mask, and lists no other.
pub spec fn Plan.has_just(self, registers: [(Str, LaneMask)]) -> Bool {
  (every register in registers { @mask_for(register.0) == register.1 }) and every name: Text {
    @mask_for(name) is none or any register in registers { register.0 == name }
  }
}

// Whether this names the first entry that's wrong, and says what's wrong with it.
pub spec fn is_first_bad_entry(registers: [(Str, LaneMask)], bad: BadPlan) -> Bool {
  match bad {
    :bad_name(place) => 0 <= place < registers.size
      and is_plan(registers[..place])
      and not is_name(registers[place].0)
    :repeated_name(place) => 0 <= place < registers.size
      and is_plan(registers[..place])
      and any earlier in 0..place { registers[earlier].0 == registers[place].0 }
  }
}
