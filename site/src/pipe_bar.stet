// A pipe as a bar, inked where it has been seen. Every drawing places things with `share_of`.
import ../../share/coverage { Coverage, Stretch }
import ../../share/plan { Meters, meters }

// How much of `whole` a distance is, as a percentage for a style.
pub fn share_of(whole: Meters, distance: Meters) -> F64 {
  (F64(distance.units) * 10_000.0 / F64(whole.units)).round() / 100.0
}

// `children` are drawn over the ink. The gap comes last, so that nothing can hide a short one.
pub view PipeBar(covered: Coverage, has_figure: Bool = true, children: view()) {
  live length = covered.pipe.length
  live gap_start = covered.gap()?.start else 0

  <div class="bar" style.--room-for-gap="{share_of(@length, @length - @gap_start)}%">
    for position, seen in covered.seen_stretches() key position {
      <Band class="ink" stretch={seen} length={@length}/>
    }
    if covered.overlap() is some(twice) { <Band class="twice" stretch={twice} length={@length}/> }
    children()
    if covered.gap() is some(gap) {
      <Band class="gap" stretch={gap} length={@length}>
        if has_figure { <span>{meters(gap.length())}</span> }
      </Band>
    }
  </div>
}

pub view Band(stretch: Stretch, length: Meters, children: view(), ...div) {
  <div
    style.left="{share_of(length, stretch.start)}%"
    style.width="{share_of(length, stretch.length())}%"
    ...
  >
    children()
  </div>
}

pub view Key() {
  <ul class="drawing key" aria-label="Key">
    <li><span class="bar"><span class="ink"></span></span>"Seen"</li>
    <li><span class="bar"><span class="twice"></span></span>"Seen from both ends"</li>
    <li><span class="bar"><span class="gap"></span></span>"Unseen"</li>
    <li><span class="pointer"></span>"Blockage"</li>
    <li>
      <span class="pointer is-gray"></span>"Passed by a later run, or cable or camera trouble"
    </li>
  </ul>
}
