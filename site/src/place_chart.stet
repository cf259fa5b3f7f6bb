// A swimmer's place after each change, drawn as steps above and below the cut for the final.
import locale
import ../../share/position { Position }
import ../../src/story { Chapter }

data Step { key number: Int, at: Moment, position: Position, final_size: Int }

// More than this wouldn't have room for their labels. The story has them all.
const max_steps = 6

pub view PlaceChart(chapters: List<Chapter>, final_size: Int) {
  live steps = latest_steps(chapters)

  live places = @steps.filter_map(step => step.position.place)

  // The cut is always in view, and the bottom row is for having no place.
  live top = min(final_size, @places.min() else final_size)
  live bottom = max(final_size, @places.max() else final_size) + 1

  fn percent_down(place: F64) -> F64 { 100.0 * (place - F64(@top)) / F64(@bottom - @top) }

  if not @steps.is_empty() {
    <figure class="card place-chart">
      <figcaption class="eyebrow">"Place after each change"</figcaption>
      <div class="plot">
        <div class="cut-line" style.top="{percent_down(F64(final_size) + 0.5)}%"></div>
        <ol>
          for step in @steps {
            place = step.position.place else @bottom
            <li class="is-{step.position.status.name}">
              <b
                class="digits step"
                class.below={place > final_size}
                style.top="{percent_down(F64(place))}%"
              >
                {step.position.short_words()}
              </b>
              <small>{locale.moment_time(step.at)}</small>
            </li>
          }
        </ol>
      </div>
      <p class="ripple">"The top {final_size} are above the dashed line."</p>
      if @steps.any(it => it.final_size != final_size) {
        <p class="ripple">"The final had a different number of places at some of these steps."</p>
      }
      if @steps.any(
        it => it.position.status is :in_final
          and (it.position.place else 0) > max(it.final_size, final_size)
      ) {
        <p class="ripple">"A withdrawal can put a lower place in the final."</p>
      }
    </figure>
  }
}

fn latest_steps(chapters: [Chapter]) -> List<Step> {
  var steps = chapters.filter_map(chapter => Step {
    number: chapter.entry.number,
    at: chapter.entry.signer.at,
    position: (try chapter.move).after,
    final_size: chapter.final_size,
  })

  steps.truncate(max_steps)
  steps.reversed()
}
