// A swimmer's place after each change, drawn as steps above and below the cut for the final.
import locale
import ../../share/position { Position }
import ../../src/story { Chapter }

data Step { key number: Int, at: Moment, position: Position }

// More than this wouldn't have room for their labels. The story has them all.
const max_steps = 6

pub view PlaceChart(chapters: List<Chapter>, final_size: Int) {
  live steps = latest_steps(chapters)

  // The chart has a row for each place down to this one, which is for having none.
  live lowest = max(final_size, @steps.filter_map(step => step.position.place).max() else 0) + 1

  if not @steps.is_empty() {
    <figure class="card place-chart">
      <figcaption class="eyebrow">"Place after each change"</figcaption>
      <div class="plot">
        <div class="cut-line" style.top="{(200 * final_size - 100) / (2 * max(1, @lowest - 1))}%">
          <span>"Top {final_size}"</span>
        </div>
        <ol>
          for step in @steps {
            row = (step.position.place else @lowest) - 1
            <li class="is-{step.position.status.name}">
              <b class="digits step" style.top="{100 * row / max(1, @lowest - 1)}%">
                {step.position.short_words()}
              </b>
              <small>{locale.moment_time(step.at)}</small>
            </li>
          }
        </ol>
      </div>
    </figure>
  }
}

fn latest_steps(chapters: [Chapter]) -> List<Step> {
  var steps = chapters.filter_map(chapter => Step {
    number: chapter.entry.number,
    at: chapter.entry.signer.at,
    position: (try chapter.move).after,
  })

  steps.truncate(max_steps)
  steps.reversed()
}
