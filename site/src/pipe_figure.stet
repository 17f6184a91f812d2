// One pipe as a newspaper graphic, between its two manholes.
import ../../share/coverage { Coverage }
import ../../share/plan { Meters }
import ./pipe_bar { PipeBar, share_of }
import ./wording

const tick_spacing: Meters = 10

// `children` are drawn over the bar.
pub view PipeFigure(covered: Coverage, children: view()) {
  live pipe = covered.pipe

  <div class="pipe-figure">
    <p class="manhole upper">{@pipe.upper}</p>
    <div class="pipe" role="img" aria-label={wording.drawing(covered)}>
      <PipeBar covered={covered}>children()</PipeBar>
      <div class="ticks" style.background-size="{share_of(@pipe.length, tick_spacing)}%"></div>
    </div>
    <p class="manhole lower">{@pipe.lower}</p>
  </div>
}
