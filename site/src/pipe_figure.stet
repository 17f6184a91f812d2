// One pipe as a newspaper graphic, between its two manholes, with a note at each blockage.
import ../../share/coverage { Coverage }
import ../../share/marks { Mark }
import ../../share/plan { Meters, Pipe }
import ./pipe_bar { PipeBar, share_of }
import ./wording

const tick_spacing: Meters = 10

// Each annotation has a line of its own. Those for the left half go above the pipe and read away to
// the right, and the rest go below and read to the left, so at any width none can cross another.
// `children` are drawn over the ink.
pub view PipeFigure(covered: Coverage, marked: [Mark], children: view()) {
  live pipe = covered.pipe

  <div class="drawing pipe-figure">
    <Annotations class="above" pipe={@pipe} marked={marked.filter(it => is_above(it, @pipe))}/>
    <p class="manhole upper">{@pipe.upper}</p>
    <div class="pipe" role="img" aria-label={wording.drawing(covered)}>
      <PipeBar covered={covered}>children()</PipeBar>
      <div class="ticks" style.--spacing-of-ticks="{share_of(@pipe.length, tick_spacing)}%"></div>
      for position, mark in marked key position {
        <div
          class="pin"
          class.is-below={not is_above(mark, @pipe)}
          class.is-minor={is_minor(mark)}
          style.left="{share_of(@pipe.length, mark.at)}%"
        ></div>
      }
    </div>
    <p class="manhole lower">{@pipe.lower}</p>
    <Annotations class="below" pipe={@pipe} marked={marked.filter(it => not is_above(it, @pipe))}/>
  </div>
}

view Annotations(pipe: Pipe, marked: [Mark], ...div) {
  <div ...>
    for position, mark in marked key position {
      <p
        class="annotation"
        class.is-minor={is_minor(mark)}
        style.--at="{share_of(pipe.length, mark.at)}%"
      >
        <b>{mark.stop.label}</b>
        " {wording.unbroken(wording.mark_place(pipe, mark))}"
        if not mark.note.is_empty() { " " <q>{mark.note}</q> }
      </p>
    }
  </div>
}

fn is_above(mark: Mark, pipe: Pipe) -> Bool { mark.at * 2 <= pipe.length }

// The spot color is kept for what may still be in the way.
fn is_minor(mark: Mark) -> Bool { mark.is_passed or not mark.stop.is_blockage }
