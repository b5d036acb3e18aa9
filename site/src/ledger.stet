// Shows where all the powder and charge are.
import ./rules/accounts { Accounts, Holding }
import ./rules/powder { Ink, Tally }

pub view Ledger(accounts: Accounts) {
  <dl class="ledger" aria-label="Specks and charge in each place">
    <Place name="Plate" holding={accounts.plate}/>
    <Place name="Air" holding={accounts.air}/>
    <Place name="Paper" holding={accounts.paper}/>
    <Place name="Tray" holding={accounts.tray}/>
    <div
      class="source"
      tabindex="0"
      data-tip="The four places add up to the specks that have left the jars, and their charges cancel the earth's."
    >
      <dt>"Source"</dt>
      <dd class="specks">{accounts.puffed.total().with_commas()}<small>" from jars"</small></dd>
      <dd class="charge">{signed(accounts.earth)}<small>" in earth"</small></dd>
    </div>
  </dl>
}

view Place(name: Str, holding: Holding) {
  <div>
    <dt>{name}<Mixture powder={holding.powder}/></dt>
    <dd class="specks">{holding.powder.total().with_commas()}<small>" specks"</small></dd>
    <dd class="charge">{signed(holding.charge)}<small>" charge"</small></dd>
  </div>
}

// A strip that shows each ink's share.
view Mixture(powder: Tally) {
  <span class="mixture" aria-hidden="true">
    for ink in Ink.all {
      <span class="ink-{ink.name}" style.flex-grow={powder.count(ink)}></span>
    }
  </span>
}

fn signed(charge: Int) -> Text {
  sign = if charge > 0 { "+" } else if charge < 0 { "−" } else { "" }
  sign + charge.abs().with_commas()
}
