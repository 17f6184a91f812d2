// A street's live summary, set as a newspaper's lead story. The front page has the newest street's.
import locale
import ../../share/coverage { Coverage }
import ../../share/plan { meters }
import ../../share/survey { PipeSurvey, Survey }
import ../../src/account
import ../../src/corrections { Signature }
import ../../src/streets
import ../../src/surveys
import ./choice { pipe_key }
import ./layout { Paper }
import ./log_screen { pipe_filter }
import ./pipe_bar { Key }
import ./pipe_figure { PipeFigure }
import ./street_bar { StreetBar }
import ./street_strip { StreetStrip }
import ./wording

view FrontPage() at "/" in Paper {
  live newest = await Server.surveys.newest()
  live is_supervisor = await Server.account.is_supervisor()

  if @newest is some(street) {
    <Summary id={street.id} found={street.survey} last_correction={street.last_correction}/>
  } else {
    <h1>"There are no streets yet"</h1>
    if @is_supervisor {
      <p class="standfirst">
        "Describe a street's manholes and pipes, and crews can start logging runs."
      </p>
      <div class="row">
        <a class="button primary" href="/new-street">"Add the first street"</a>
        <button on.click={_ = await Server.streets.load_sample()}>"Load the sample street"</button>
      </div>
    } else {
      <p class="standfirst">
        "A supervisor has to add one. It will appear here as soon as they do."
      </p>
    }
  }
}

view SummaryScreen(id: Text) at "/streets/{id}" in Paper {
  live found = await Server.surveys.of_street(id)
  live last_correction = await Server.corrections.last(id)

  <title>{@found.street}</title>
  <Summary id={id} found={@found} last_correction={@last_correction}/>
}

view Summary(id: Str, found: Survey, last_correction: Signature?) {
  <StreetBar id={id} name={found.street} current={:summary}/>
  <div class="lead">
    <hgroup class="stack" aria-live="polite">
      <h1>{wording.headline(found)}</h1>
      <p class="standfirst">{wording.unbroken(wording.standfirst(found))}</p>
      if last_correction is some(Signature { supervisor, corrected_at }) {
        <p class="corrected">
          "Last corrected by {supervisor} on "
          <time>{locale.date_time(corrected_at)}</time>
          ". "
          <a href="/streets/{id}/runs#corrections">"See the corrections"</a>
        </p>
      }
    </hgroup>
    <Figures found={found}/>
  </div>
  <StreetStrip found={found}/>
  <header class="pipes-heading">
    <h2>"Pipe by pipe"</h2>
    <Key/>
  </header>
  <ol class="pipes">
    for position, surveyed in found.pipes key surveyed.coverage.pipe.upper {
      <PipeRow id="pipe-{position + 1}" street_id={id} surveyed={surveyed}/>
    }
  </ol>
  <p class="footnote">
    "The sewer flows from left to right. Each pipe has its own scale, with a tick every 10 m. Source: the crews' log."
  </p>
}

view PipeRow(street_id: Str, surveyed: PipeSurvey, ...li) {
  live covered = surveyed.coverage

  <li class.has-gap={@covered.gap() is not none} ...>
    <div class="caption">
      <h3>{@covered.pipe.name()} <small>" {meters(@covered.pipe.length)}"</small></h3>
      <p class="verdict">{wording.verdict(@covered)}</p>
      <p class="links">
        if surveyed.run_count > 0 {
          <a
            href="/streets/{street_id}/runs?filter={pipe_filter(@covered.pipe)}"
            aria-label="{wording.runs(surveyed.run_count)} in {@covered.pipe.name()}"
          >
            {wording.runs(surveyed.run_count)}
          </a>
        }
        if @covered.gap() is not none {
          <NextRunLink street_id={street_id} covered={@covered} version={surveyed.version}/>
        }
      </p>
    </div>
    <PipeFigure covered={@covered} marked={surveyed.marks}/>
  </li>
}

// If just one end has been tried, the form opens at the other.
view NextRunLink(street_id: Str, covered: Coverage, version: Int) {
  live pipe = covered.pipe
  live untried = match (covered.upper_reach, covered.lower_reach) {
    (none, some(_)) => copy @pipe.upper
    (some(_), none) => copy @pipe.lower
    else => ""
  }

  <a href="/streets/{street_id}/new-run?pipe={pipe_key(@pipe, version)}&from={@untried}">
    if @untried.is_empty() { "Log a run in {@pipe.name()}" } else { "Log a run from {@untried}" }
  </a>
}

view Figures(found: Survey) {
  live finished = found.pipes.size - found.unfinished().size

  <dl class="figures">
    <div><dt>"Seen"</dt><dd>{meters(found.length() - found.unseen())}</dd></div>
    <div><dt>"Unseen"</dt><dd>{meters(found.unseen())}</dd></div>
    <div><dt>"Pipes seen in full"</dt><dd>"{@finished} of {found.pipes.size}"</dd></div>
    <div><dt>"Runs that count"</dt><dd>{found.run_count}</dd></div>
  </dl>
}
