// The first screen, which has every run.
import icons { Icon }
import ../../src/account
import ../../src/runs { Run }
import ./layout { Shell }
import ./run_parts { RunBadge, RunFacts }
import ./words

view BoardScreen() at "/" in Shell {
  live runs = await Server.runs.board()
  live is_house = await Server.account.is_staff()
  live open = @runs.filter(run => run.status is :open)
  live closed = @runs.filter(run => run.status is not :open).reversed()

  <header>
    <hgroup>
      <h1>"The board"</h1>
      <p>"A flat rent, a split of the door, or some of each."</p>
    </hgroup>
    if @is_house {
      <a class="button primary" href="/new-run"><Icon name={icons.plus}/>"Post a run"</a>
    }
  </header>
  <section aria-label="Open runs">
    <h2>"Open runs"</h2>
    if @open.is_empty() { <p class="empty">"No runs are open right now."</p> }
    <RunCards runs={@open}/>
  </section>
  if not @closed.is_empty() {
    <section aria-label="No longer open">
      <h2>"No longer open"</h2>
      <RunCards runs={@closed}/>
    </section>
  }
}

view RunCards(runs: List<Run>) {
  <ul class="run-cards">
    for run in runs {
      <li class="run-card" class.closed={run.status is not :open}>
        <div>
          <p class="dates">{words.dates(run.listing)}</p>
          <h3><a href="/runs/{run.id}">{run.listing.title}</a></h3>
          <p class="row"><RunBadge status={run.status}/></p>
        </div>
        <RunFacts listing={run.listing}/>
      </li>
    }
  </ul>
}
