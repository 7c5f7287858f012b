// Lists how an address's standard form differs from what was typed.
import ./address { Parts }
import ./characters { trim_end, trim_start }

pub type Kind = spacing | town | district | former_name | block | house | dwelling

pub data Change { kind: Kind, from: Text, to: Text }

// `typed` has all of the line but the spaces around it. The changes are in the line's order.
pub fn between(line: Str, typed: Parts, standard: Parts, is_renamed: Bool) -> List<Change> {
  district_kind: Kind = if is_renamed { :former_name } else { :district }
  [
    Change { kind: :spacing, from: line.trim_suffix(trim_start(line)), to: "" },
    Change { kind: :town, from: typed.town, to: standard.town },
    Change { kind: district_kind, from: typed.district, to: standard.district },
    Change { kind: :block, from: typed.block, to: standard.block },
    Change { kind: :house, from: typed.house, to: standard.house },
    Change { kind: :dwelling, from: typed.dwelling, to: standard.dwelling },
    Change { kind: :spacing, from: line.trim_prefix(trim_end(line)), to: "" },
  ].filter(change => change.from != change.to)
}
