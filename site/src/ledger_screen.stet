// The manager's month: every desk's charges, beside every photographer's earnings.
import time { YearMonth }
import extra/data_table
import ../../src/statements { Subtotal }
import ./layout { Heading, Shell }
import ./statement_tools { StatementTools }
import ./statement_views { LineTable, Totals }
import ./words

view LedgerScreen(month: YearMonth? = none) at "/ledger" in Shell {
  live paper = await Server.statements.for_paper(month)
  live parties = [
    data_table.column("line.desk", "Desk", filter: true),
    data_table.column("line.photographer", "Photographer", filter: true),
  ]

  <main class="flow">
    <Heading title="Ledger" lead="What each desk is charged, and what each photographer earns.">
      <StatementTools screen="ledger" statement={@paper.statement}/>
    </Heading>
    <Totals statement={@paper.statement} label="Freelance bill"/>
    <div class="columns">
      <Subtotals title="Charged to desks" subtotals={@paper.desks}/>
      <Subtotals title="Earned by photographers" subtotals={@paper.photographers}/>
    </div>
    <section>
      <h2>"Every charge"</h2>
      <LineTable lines={@paper.statement.lines} parties={@parties}/>
    </section>
  </main>
}

view Subtotals(title: Str, subtotals: [Subtotal]) {
  <section>
    <h2>{title}</h2>
    <dl class="sums">
      for subtotal in subtotals {
        <div><dt>{subtotal.name}</dt><dd>{words.price(subtotal.amount)}</dd></div>
      }
      <div class="sum"><dt>"Total"</dt><dd>{words.price(subtotals.sum(it => it.amount))}</dd></div>
    </dl>
  </section>
}
