// A photographer's monthly statement, and a desk's.
import time { YearMonth }
import extra/data_table
import ../../src/account
import ../../src/statements
import ./layout { Heading, Shell }
import ./statement_tools { StatementTools }
import ./statement_views { LineTable, Totals }

view StatementScreen(month: YearMonth? = none) at "/statement" in Shell {
  live me = await Server.account.me()
  live statement = await Server.statements.for_photographer(month)

  <main class="flow">
    <Heading title="Statement" lead="What the paper owes {@me.name} for the month.">
      <StatementTools screen="statement" statement={@statement}/>
    </Heading>
    <Totals statement={@statement} label="Earnings"/>
    <LineTable lines={@statement.lines} parties={[data_table.column("line.desk", "Desk")]}/>
  </main>
}

view ChargesScreen(month: YearMonth? = none) at "/charges" in Shell {
  live me = await Server.account.me()
  live statement = await Server.statements.for_desk(month)

  <main class="flow">
    <Heading
      title="Charges"
      lead="What {@me.desk else "your desk"} is being charged for the month."
    >
      <StatementTools screen="charges" statement={@statement}/>
    </Heading>
    <Totals statement={@statement} label="Charged to your desk"/>
    <LineTable
      lines={@statement.lines}
      parties={[data_table.column("line.photographer", "Photographer")]}
    />
  </main>
}
