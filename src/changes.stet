// Lists how an address's standard form differs from what was typed.
import ./address { Address, Parts }
import ./characters

pub type Kind = spacing | town | district | former_name | block | house | renumbered | dwelling

pub data Change { kind: Kind, from: Text, to: Text }

// Whether the line can be cut into stretches, such that making just these changes to them, in
// order, gives the standard form.
pub spec fn account_for(made: [Change], line: Str, standard: [u8]) -> Bool {
  opaque
  any stretches: List<Change> {
    stretches.flat_map(it => it.from.bytes) == line.bytes
      and stretches.flat_map(it => it.to.bytes) == standard
      and stretches.filter(it => it.from != it.to) == made
  }
}

// Whether the change's kind says which part of the address it gives.
pub spec fn Change.is_labeled(self, town: Str, located: Address, district_kind: Kind) -> Bool {
  match @kind {
    :spacing => @to.is_empty()
    :town => @to == town
    :district | :former_name => @kind == district_kind and @to == located.district
    :block => (signed_decimal(located.block) + "番").is_prefix_of(@to)
    :house => located.house is some(house) and signed_decimal(house).is_prefix_of(@to)
    :renumbered =>
      @kind == district_kind and town + @to + located.written_dwelling() == located.standard
    :dwelling => @to == located.written_dwelling()
  }
}

// `typed` has all of the line but the spaces around it. The changes are in the line's order.
pub fn between(line: Str, typed: Parts, standard: Parts, district_kind: Kind) -> List<Change> {
  claim if typed.text() == characters.trim(line) { account_for(result, line, standard.text()) }
  claim if typed == standard and line == characters.trim(line) { result.is_empty() }

  (before, _, after) = characters.split_spaces(line)
  stretches: List<Change> = [
    Change { kind: :spacing, from: before, to: "" },
    Change { kind: :town, from: typed.town, to: standard.town },
    Change { kind: district_kind, from: typed.district, to: standard.district },
    Change { kind: :block, from: typed.block, to: standard.block },
    Change { kind: :house, from: typed.house, to: standard.house },
    Change { kind: :dwelling, from: typed.dwelling, to: standard.dwelling },
    Change { kind: :spacing, from: after, to: "" },
  ]

  prove stretches.flat_map(it => it.from.bytes) == before + typed.text() + after
  prove stretches.flat_map(it => it.to.bytes) == standard.text()
  stretches.filter(change => change.from != change.to)
}

// Like `between`, but the name and the numbers are one stretch, since they change together.
pub fn for_renumbering(line: Str, typed: Parts, standard: Parts) -> List<Change> {
  claim if typed.text() == characters.trim(line) { account_for(result, line, standard.text()) }
  claim if typed == standard and line == characters.trim(line) { result.is_empty() }
  claim every town: Text, located: Address {
    if standard.spell(town, located) {
      every it in result { it.is_labeled(town, located, :renumbered) }
    }
  }

  between(line, with_site_joined(typed), with_site_joined(standard), :renumbered)
}

fn with_site_joined(parts: Parts) -> Parts {
  claim result.text() == parts.text()

  Parts { ..parts, district: "{parts.district}{parts.block}{parts.house}", block: "", house: "" }
}
