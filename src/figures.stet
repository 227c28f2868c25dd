// What the comparison says of one set of pieces, such as a lot.
import format
import json { Json }
import ./escapes { ByStation, Total }
import ./line { Station }
import ./yields { Yield }

// So many defects began at a station, and cost so much in all.
pub data Charge { origin: Station, defects: Size, cost: Size }

pub data Figures {
  yield_report: format.Flat<Yield>,
  checked: Int,
  defects: Int,
  cost: Int,
  caused: ByStation,
  cost_per_piece: Int?,
}

pub Figures is Json { writes_null = true }

pub fn of(groups: [yields.Group], charges: [Charge]) -> Figures {
  claim result.yield_report.value == yields.of(groups)
  claim result.checked == groups.sum(group => if group.checks.size > 0 { group.pieces } else { 0 })
  claim result.defects == charges.sum(charge => charge.defects)
  claim result.cost == charges.sum(charge => charge.cost)

  // Each station is charged what began there, and nothing is lost or charged twice.
  spec caused = result.caused
  claim is_total_from(caused.drying, charges, :drying)
  claim is_total_from(caused.machining, charges, :machining)
  claim is_total_from(caused.assembly, charges, :assembly)
  claim is_total_from(caused.finishing, charges, :finishing)
  claim result.cost
    == caused.drying.cost + caused.machining.cost + caused.assembly.cost + caused.finishing.cost
  claim result.defects
    == caused.drying.defects
      + caused.machining.defects
      + caused.assembly.defects
      + caused.finishing.defects

  claim match result.cost_per_piece {
    none => result.checked == 0
    some(each) => 0 <= result.cost - each * result.checked < result.checked
  }

  checked = groups.sum(group => if group.checks.is_empty() { 0 } else { group.pieces })
  cost = charges.sum(charge => charge.cost)
  Figures {
    yield_report: format.Flat(yields.of(groups)),
    checked,
    defects: charges.sum(charge => charge.defects),
    cost,
    caused: ByStation {
      drying: charged_to(charges, :drying),
      machining: charged_to(charges, :machining),
      assembly: charged_to(charges, :assembly),
      finishing: charged_to(charges, :finishing),
    },
    cost_per_piece: if checked == 0 { none } else { cost / checked },
  }
}

fn charged_to(charges: [Charge], station: Station) -> Total {
  Total {
    defects: charges.sum(charge => if charge.origin == station { charge.defects } else { 0 }),
    cost: charges.sum(charge => if charge.origin == station { charge.cost } else { 0 }),
  }
}

spec fn is_total_from(total: Total, charges: [Charge], origin: Station) -> Bool {
  total.defects == charges.sum(charge => if charge.origin == origin { charge.defects } else { 0 })
    and total.cost == charges.sum(charge => if charge.origin == origin { charge.cost } else { 0 })
}
