// The whole street in section, with every pipe to the same scale.
import ../../share/plan { Meters }
import ../../share/survey { Survey }
import ./pipe_bar { PipeBar, share_of }

// A manhole's name is left out if it's within this percentage of the street from its neighbor's.
const room_for_a_name = 5.0

pub view StreetStrip(found: Survey) {
  live longest = found.longest_gap()

  // The list of pipes says all of this in words.
  <div class="strip" aria-hidden="true">
    <div class="houses"></div>
    <div class="ground">
      for position, surveyed in found.pipes key position {
        covered = surveyed.coverage
        width = share_of(found.length(), covered.pipe.length)
        <div class="section" class.is-tight={width < room_for_a_name} style.width="{width}%">
          if position == 0 {
            <b class="shaft first"><span>{covered.pipe.upper}</span></b>
          }
          <PipeBar covered={covered}/>
          if @longest == covered and covered.gap() is some(gap) {
            <Bracket start={gap.start} end={gap.end} length={covered.pipe.length}/>
          }
          <b class="shaft"><span>{covered.pipe.lower}</span></b>
        </div>
      }
    </div>
  </div>
}

view Bracket(start: Meters, end: Meters, length: Meters) {
  <div
    class="bracket"
    style.left="{share_of(length, start)}%"
    style.width="{share_of(length, end - start)}%"
  >
    <span>"Longest gap"</span>
  </div>
}
