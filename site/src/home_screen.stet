// Sends each person to the screen where their work begins.
import icons { Icon }
import router
import ../../src/account
import ../../src/newsroom
import ./layout { Shell }

view HomeScreen() at "/" in Shell {
  live me = await Server.account.me()

  task go_to_work {
    restart on @me.role

    match @me.role {
      :photographer => router.replace("/calendar")
      :manager => {
        desks = await Server.newsroom.desks()
        router.replace(if desks.is_empty() { "/newsroom" } else { "/ledger" })
      }
      :editor => router.replace("/board")
      :newcomer => {}
    }
  }

  <main class="flow narrow">
    if @me.role is :newcomer {
      <div class="empty">
        <Icon name={icons.hourglass}/>
        <h1>"Welcome, {@me.name}"</h1>
        <p>"Ask the newsroom's manager to add you as a photographer or an editor."</p>
      </div>
    }
  </main>
}
