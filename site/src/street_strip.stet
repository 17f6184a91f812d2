// The whole street in section, with every pipe to the same scale.
import ../../share/coverage { Coverage }
import ../../share/survey { Survey }
import ./pipe_bar { Band, PipeBar, share_of }

// A pipe that's less than this percentage of the street has no room for a manhole's name.
const room_for_a_name = 5.0

pub view StreetStrip(found: Survey) {
  live longest = found.longest_gap()

  // The list of pipes says all of this in words.
  <div class="drawing strip" aria-hidden="true">
    <div class="houses"></div>
    <div class="ground">
      for position, surveyed in found.pipes key position {
        covered = surveyed.coverage
        width = share_of(found.length(), covered.pipe.length)
        <div class="section" class.is-tight={width < room_for_a_name} style.width="{width}%">
          <Manholes covered={covered} is_first={position == 0}/>
          <PipeBar covered={covered}/>
          if @longest == covered { <Bracket found={found} position={position}/> }
        </div>
      }
    </div>
  </div>
}

view Manholes(covered: Coverage, is_first: Bool) {
  <div class="names">
    if is_first { <b class="first">{covered.pipe.upper}</b> }
    <b>{covered.pipe.lower}</b>
  </div>
  if is_first { <div class="shaft first"></div> }
  <div class="shaft"></div>
}

view Bracket(found: Survey, position: Int) {
  covered = found.pipes.get(position)?.coverage else return
  gap = covered.gap() else return
  above = found.pipes[..position].sum(it => it.coverage.pipe.length)
  middle = above + gap.start + gap.length().div(2, :down)

  <Band class="bracket" stretch={gap} length={covered.pipe.length}>
    <span style.--along="{share_of(found.length(), middle)}%">"Longest gap"</span>
  </Band>
}
