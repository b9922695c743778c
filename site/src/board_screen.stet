// The first screen, which has the negotiations that are waiting for the user, and every run.
import avatar { Avatar }
import icons { Icon }
import widgets/relative_time { RelativeTime }
import ../../src/account
import ../../src/negotiations { Summary }
import ../../src/runs { Run }
import ./layout { Shell }
import ./links
import ./parts { StageBadge }
import ./run_parts { RunBadge, RunFacts }
import ./words

view BoardScreen() at "/" in Shell {
  live runs = await Server.runs.board()
  live summaries = await Server.negotiations.list()
  live is_house = await Server.account.is_staff()
  live waiting = @summaries.filter(summary => summary.is_waiting)
  live open = @runs.filter(run => run.status is :open)
  live closed = @runs.filter(run => run.status is not :open).reversed()

  <header>
    <hgroup>
      <h1>"The board"</h1>
      <p>
        if @is_house {
          "Post a run, and compare what companies offer for it."
        } else {
          "Pick a run, and offer a flat rent, a split of the door, or some of each."
        }
      </p>
    </hgroup>
    if @is_house {
      <a class="button primary" href="/new-run"><Icon name={icons.plus}/>"Post a run"</a>
    }
  </header>
  if not @waiting.is_empty() {
    <section aria-label="Waiting for your answer">
      <h2>"Waiting for your answer"</h2>
      <ul class="list waiting">
        for summary in @waiting { <WaitingOffer summary={summary}/> }
      </ul>
    </section>
  }
  <section aria-label="Open runs">
    <h2>"Open runs"</h2>
    if @open.is_empty() { <p class="empty">"No runs are open right now."</p> }
    <RunCards runs={@open} summaries={@summaries}/>
  </section>
  if not @closed.is_empty() {
    <section aria-label="No longer open">
      <h2>"No longer open"</h2>
      <RunCards runs={@closed} summaries={@summaries}/>
    </section>
  }
}

view WaitingOffer(summary: Summary) {
  is_house = summary.my_side is :house
  link = links.negotiation(summary.run.id, summary.position.company_id, is_house: is_house)
  sender = if is_house { summary.company } else { "The house" }

  <li>
    <Avatar name={sender}/>
    <div>
      <a href={link}>"{words.isolated(sender)}, for {words.isolated(summary.run.listing.title)}"</a>
      <small>
        if summary.is_agreed {
          {summary.stage.label}
        } else {
          "House gets {words.terms(summary.position.deal)}"
        }
      </small>
    </div>
    <RelativeTime class="muted wide-only" at={summary.updated_at} is_past={true}/>
    <Icon name={icons.chevron_right}/>
  </li>
}

view RunCards(runs: List<Run>, summaries: List<Summary>) {
  <ul class="run-cards">
    for run in runs {
      <li class="run-card" class.closed={run.status is not :open}>
        <div>
          <p class="dates">{words.dates(run.listing)}</p>
          <h3><a href="/runs/{run.id}">{run.listing.title}</a></h3>
          <p class="row standing">
            <Standing run={run} summaries={summaries.filter(summary => summary.run.id == run.id)}/>
          </p>
        </div>
        <RunFacts listing={run.listing}/>
      </li>
    }
  </ul>
}

// A company is told how its own offer stands, and the house how much interest there is.
view Standing(run: Run, summaries: List<Summary>) {
  if summaries is [own] and own.my_side is :company {
    <StageBadge stage={own.stage} is_waiting={own.is_waiting}/>
  } else {
    <RunBadge status={run.status}/>
    on_the_table = summaries.count(summary => summary.stage.is_on_the_table())
    if summaries.first_where(summary => summary.is_agreed) is some(agreed) {
      <small>{agreed.company}</small>
    } else if on_the_table > 0 {
      <small>"{on_the_table.with_noun("offer", "offers")} on the table"</small>
    }
  }
}
